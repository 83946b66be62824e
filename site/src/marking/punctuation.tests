import ../house/style { Kind, write }
import ../samples
import ../sources/invent { invent }
import ../sources/skills { Strand }
import ../verdicts { on_sample }
import ./align { align }
import ./marking
import ./order { misplaced }

// Lists the fields whose punctuation isn't right.
fn faults(kind: Kind, answer: Str) -> List<Text> {
  alignment = align(samples.source(kind), split(answer))
  var found = List<Text>()
  for i, part in alignment.parts {
    match mark(alignment, misplaced(alignment.starts()), i, true) {
      :right => continue
      :unmarked => found.push("{part.field.name}?")
      :wrong(wrote, expected) => found.push("{part.field.name}: {wrote} => {expected}")
    }
  }

  found
}

test "capitals, spare spaces, straight quotes and hyphens are all accepted" {
  answer = ` tigist bekele  (2015). "TOLLS AND TRADERS". in Kamau, N. (ed.), Salt Roads, pp. 60-84. Nairobi: Wanza Books. `
  expect faults(:chapter, answer) == []
}

test "a pair of brackets or quotation marks is one mistake" {
  expect faults(:thesis, samples.thesis.replace(" (2015).", ", 2015,"))
    == ["year: Bekele, 2015, Weavers => Bekele (2015). Weavers", "title?"]
  expect faults(:article, samples.article.replace("“Silver Thalers”", "Silver Thalers"))
    == ["article_title: 2015). Silver Thalers. Red => 2015). “Silver Thalers”. Red"]
}

test "a style's own words count as punctuation" {
  expect faults(:article, samples.article.replace("pp. ", ""))
    == ["pages: 3), 41–59 => 3), pp. 41–59"]
  expect faults(:book, samples.book.replace("e and K", "e & K"))
    == ["coauthor: Bekele & Kamau, N. => Bekele and Kamau, N."]
  expect faults(:book, samples.book.replace("2nd", "Second")) == ["edition: Second => 2nd"]
}

test "marks inside a fact and at each end are checked" {
  expect faults(:book, samples.book.replace("Kamau, N.", "Kamau N"))
    == ["coauthor: Kamau N => Kamau, N."]
  expect faults(:book, samples.book.replace("Books.", "Books"))
    == ["publisher: Wanza Books => Wanza Books."]
  expect faults(:book, "- {samples.book}") == ["author: - Tigist Bekele => Tigist Bekele"]
}

test "the joints beside a fact that's missing or moved aren't marked" {
  expect faults(:thesis, samples.thesis.replace(" (2015)", "")) == ["author?", "year?", "title?"]
  expect faults(:thesis, samples.thesis.replace(" (2015)", "") + " 2015")
    == ["author?", "year?", "title?", "university?"]
}

test "a joint that has words of its own is quoted as it was typed" {
  expect faults(:article, samples.article.replace("12(3)", "Vol. 12(3)"))
    == ["volume: Quarterly, Vol. 12 => Quarterly, 12"]
  expect faults(:book, samples.book + " ed") == ["publisher: Wanza Books. ed => Wanza Books."]
}

test "a spare closing mark is the earlier field's, unless the next could open with it" {
  expect faults(:chapter, samples.chapter.replace("Roads", "Roads”"))
    == ["book_title: Salt Roads”, pp. 60 => Salt Roads, pp. 60"]
  expect faults(:chapter, samples.chapter.replace(". “", ".“ "))
    == ["chapter_title: 2015).“ Tolls and Traders => 2015). “Tolls and Traders"]
  expect faults(:book, ") {samples.book}") == ["author: ) Tigist Bekele => Tigist Bekele"]
}

test "quotation marks round a title are one mistake, and it's the title's" {
  answer = samples.chapter.replace("Salt Roads", "“Salt Roads”")
  blamed =
    marking.mark(samples.source(:chapter), answer).rows.filter(row => row.fails(:punctuation))
  expect blamed.map(row => row.part.field) == [:book_title]
}

test "a pair of marks round any one field is one mistake, and it's that field's" (
  kind: Kind,
  seed: u32,
) {
  source = invent(kind, [], seed)
  parts = source.parts()
  pairs: List<(Text, Text)> = [
    ("“", "”"), ("\"", "\""), ("‘", "’"), ("«", "»"), ("(", ")"), ("[", "]"), ("*", "*"),
  ]

  for at, part in parts {
    for (open, close) in pairs {
      field = "{part.field.open}{part.fact.in_reference()}{part.field.close}"
      before = parts[..at].map(it => write([it])).map(it => Text(it[..it.size - 1])).join("")
      answer = "{before}{part.field.lead}{open}{field}{close}{write(parts[at + 1..])}"
      expect marking.mark(source, answer).rows.map(row => row.faults.map(fault => fault.strand()))
        == List.filled_by(parts.size, i => if i == at { [Strand.punctuation].list() } else { [] })
    }
  }
}

test "one pair of marks round both a title and its subtitle costs two mistakes" {
  both = "Salt Roads: Caravans and Credit"
  expect on_sample(:book, both, each("*{both}*", "“{both}”")).tally == [0, 0, 0, 2]
}

test "a slip in a family name and another before it are still one mistake" {
  expect on_sample(:book, "and Kamau, N.", each("and Kamau N", "& Kamau, N.", "& Kamau N")).tally
    == [0, 0, 0, 1]
}
