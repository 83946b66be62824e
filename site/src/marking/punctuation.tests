import ../house/style { Kind }
import ../samples
import ./align { align }
import ./order { misplaced }

// Lists the fields whose punctuation isn't right.
fn faults(kind: Kind, answer: Str) -> List<Text> {
  alignment = align(samples.source(kind), split(answer))
  var found = List<Text>()
  for i, part in alignment.parts {
    match mark(alignment, misplaced(alignment.starts()), i, true) {
      :right => continue
      :unmarked => found.push("{part.field.name}?")
      :wrong(wrote, expected) => found.push("{part.field.name}: {wrote} => {expected}")
    }
  }

  found
}

test "capitals, spare spaces, straight quotes and hyphens are all accepted" {
  answer = ` tigist bekele  (2015). "TOLLS AND TRADERS". in Kamau, N. (ed.), Salt Roads, pp. 60-84. Nairobi: Wanza Books. `
  expect faults(:chapter, answer) == []
}

test "a pair of brackets or quotation marks is one mistake" {
  expect faults(:thesis, samples.thesis.replace(" (2015).", ", 2015,"))
    == ["year: Bekele, 2015, Weavers => Bekele (2015). Weavers", "title?"]
  expect faults(:article, samples.article.replace("“Silver Thalers”", "Silver Thalers"))
    == ["article_title: 2015). Silver Thalers. Red => 2015). “Silver Thalers”. Red"]
}

test "a style's own words count as punctuation" {
  expect faults(:article, samples.article.replace("pp. ", ""))
    == ["pages: 3), 41–59 => 3), pp. 41–59"]
  expect faults(:book, samples.book.replace("e and K", "e & K"))
    == ["coauthor: Bekele & Kamau, N. => Bekele and Kamau, N."]
  expect faults(:book, samples.book.replace("2nd", "Second")) == ["edition: Second => 2nd"]
}

test "marks inside a fact and at each end are checked" {
  expect faults(:book, samples.book.replace("Kamau, N.", "Kamau N"))
    == ["coauthor: Kamau N => Kamau, N."]
  expect faults(:book, samples.book.replace("Books.", "Books"))
    == ["publisher: Wanza Books => Wanza Books."]
  expect faults(:book, "- {samples.book}") == ["author: - Tigist Bekele => Tigist Bekele"]
}

test "the joints beside a fact that's missing or moved aren't marked" {
  expect faults(:thesis, samples.thesis.replace(" (2015)", "")) == ["author?", "year?", "title?"]
  expect faults(:thesis, samples.thesis.replace(" (2015)", "") + " 2015")
    == ["author?", "year?", "title?", "university?"]
}

test "a joint that has words of its own is quoted as it was typed" {
  expect faults(:article, samples.article.replace("12(3)", "Vol. 12(3)"))
    == ["volume: Quarterly, Vol. 12 => Quarterly, 12"]
  expect faults(:book, samples.book + " ed") == ["publisher: Wanza Books. ed => Wanza Books."]
}

test "a spare closing mark is the earlier field's, unless the next could open with it" {
  expect faults(:chapter, samples.chapter.replace("Roads", "Roads”"))
    == ["book_title: Salt Roads”, pp. 60 => Salt Roads, pp. 60"]
  expect faults(:chapter, samples.chapter.replace(". “", ".“ "))
    == ["chapter_title: 2015).“ Tolls and Traders => 2015). “Tolls and Traders"]
  expect faults(:book, ") {samples.book}") == ["author: ) Tigist Bekele => Tigist Bekele"]
}
