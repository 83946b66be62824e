import ../house/names { Name }
import ../house/style { Kind, write }
import ../samples
import ../sources/invent { invent }
import ../sources/skills { Skill }
import ../verdicts { on_reference, on_sample, tally }
import ./corrections { corrections }
import ./highlights { highlight }
import ./pieces { pieces }
import ./words { find_run, keys_of }

test "each kind of mistake counts in its own strand alone" {
  expect on_sample(:book, "2015", "2018").tally == [1, 0, 0, 0]
  expect on_sample(:book, "Tigist Bekele", "Bekele, T.").tally == [0, 1, 0, 0]
  expect on_sample(:book, "Bekele", "Bekele Wolde").tally == [0, 1, 0, 0]
  expect on_sample(:book, "Nairobi: Wanza Books", "Wanza Books, Nairobi").tally == [0, 0, 1, 0]
  expect on_sample(:book, "Nairobi:", "Nairobi,").tally == [0, 0, 0, 1]
}

test "a wrong fact can still be well placed and well punctuated, or not" {
  expect on_sample(:thesis, "(2015)", "[2007]").tally == [1, 0, 0, 1]
  expect on_reference(:thesis, samples.thesis.replace(" (2015)", "") + " 2007.").tally
    == [1, 0, 1, 0]
}

test "the house reference is flawless, and passes in every strand" (kind: Kind, seed: u32) {
  source = invent(kind, [], seed)
  marking = mark(source, write(source.parts()))
  expect marking.is_flawless()
  for row in marking.rows {
    expect row.passes(:facts) and row.passes(:order) and row.passes(:punctuation)
    expect row.passes(:names) == (row.part.fact is :name(_))
  }
}

// This is where the proof that the house reference is flawless stops, since it starts from words.
test "the house reference splits into the words that the proof asks for" (
  kind: Kind,
  skills: List<Skill>,
  seed: Int,
) {
  parts = invent(kind, skills, seed).parts()
  for answer in [write(parts), write(parts).upper_ascii().replace("–", "-").replace(" ", "  ")] {
    typed = split(answer)
    spans = parts.filter_map(part => find_run(typed.keys(), keys_of(part.fact.in_reference())))
    claim is_house_copy(typed, parts, spans)
  }
}

type Slip = drop | insert | change

// A model of what isn't marked, which shares nothing with the marker.
fn as_marked(text: Str) -> Text {
  text.lower_ascii()
    .replace("“", "\"")
    .replace("”", "\"")
    .replace("–", "-")
    .split(' ')
    .filter(word => not word.is_empty())
    .join(" ")
}

test "one character dropped, added or changed is a mistake, unless the style lets it pass" (
  kind: Kind,
  seed: u32,
  at: u16,
  pick: u8,
  typo: Slip,
) {
  source = invent(kind, [], seed)
  house = write(source.parts())
  var chars = house.char_list()
  typos = ` .,:;()"-'&qP2`.char_list()
  (place, char) = (Int(at) % chars.size, typos[Int(pick) % typos.size])
  match typo {
    :drop => _ = chars.remove(place)
    :insert => chars.insert(place, char)
    :change => chars[place] = char
  }

  answer = chars.map(c => "{c}").join("")
  expect mark(source, answer).is_flawless() == (as_marked(answer) == as_marked(house))
}

test "the style's own words aren't taken for a name that's nearly the same" {
  andy = Name { case: :family_last, first: "Andy", second: "Edna" }
  book = samples.source(:book, overseer: andy)
  expect mark(book, write(book.parts())).is_flawless()
}

test "any fact that's left out is missing, and nothing else is wrong" (
  kind: Kind,
  seed: u32,
  at: u8,
) {
  source = invent(kind, [], seed)
  var parts = source.parts()
  gone = Int(at) % parts.size
  _ = parts.remove(gone)
  expect tally(source, write(parts)) == [1, 0, 0, 0]
  expect mark(source, write(parts)).rows[gone].faults == [:missing]
}

test "any distraction that's put in its rival's place is named" (kind: Kind, seed: u32) {
  source = invent(kind, [], seed)
  for item in source.items() {
    :decoy(trap) = item.role else continue
    var parts = source.parts()
    at = parts.find_where(part => is_rival(part, trap, item.fact.in_reference())) else continue
    parts[at].fact = item.fact
    expect mark(source, write(parts)).rows[at].faults == [:lured(trap)]
    expect tally(source, write(parts)) == [1, 0, 0, 0]
  }
}

fn is_rival(part: Part, trap: Trap, decoy: Str) -> Bool {
  if trap != :other_chapter { return trap.rivals().has(part.field) }
  part.field
    == if decoy.contains("–") {
      :pages
    } else if decoy.count(" ") == 1 {
      :author
    } else {
      :chapter_title
    }
}

test "any text at all can be marked" (kind: Kind, answer: Text) {
  source = samples.source(kind)
  expect mark(source, answer).rows.size == source.parts().size
}

test "any jumble of a source's words can be marked, and its marks can be shown" (
  kind: Kind,
  picks: List<(u8, u8)>,
) {
  source = samples.source(kind)
  printed = source.lines().map(line => "{line.before} {line.item?.fact.printed() else ""} T. W")
  words = split(printed.join(" ")).words
  gaps: List<Text> = [" ", ", ", ". ", " (", ""]
  answer = picks.map(((word, gap)) => words[Int(word) % words.size].text + gaps[gap % 5]).join("")
  marking = mark(source, answer)
  expect marking.rows.size == source.parts().size
  expect corrections(marking).size == Strand.all.sum(strand => marking.mistakes_in(strand))
  expect pieces(marking).map(it => it.before + it.words + it.after).join("")
    == marking.typed.between(0, marking.typed.words.size)

  found = source.items().count(item => highlight(marking, item) == :found)
  expect found == marking.rows.count(row => row.passes(:facts))
}

test "et al. for a second author is one mistake" {
  expect on_sample(:book, "and Kamau, N.", "et al.").tally == [1, 0, 0, 0]
}

test "a title that's cut short doesn't swallow the degree after it" {
  thesis = samples.source(:thesis, title: "Weavers and Their Guilds in Lasta")
  answer = write(thesis.parts()).replace(" in Lasta: An Exploratory Survey. MA", ". M.A.")
  expect mark(thesis, answer).rows[4].faults == [:punctuation("M.A.", "MA")]
}

test "a fact that has lost its first word doesn't swallow the word before it" {
  thesis = samples.source(:thesis, university: "Addis Ababa University")
  expect tally(thesis, write(thesis.parts()).replace("Addis ", "")) == [1, 0, 0, 0]
}

test "a fact that's cut short at either end takes no words from its neighbours" (
  kind: Kind,
  seed: u32,
) {
  source = invent(kind, [], seed)
  house = write(source.parts())
  for at, part in source.parts() {
    :text(text) = part.fact else continue
    words = text.split(' ').list()
    for lost in 1..min(3, words.size) {
      for kept in [words[lost..], words[..words.size - lost]] {
        short = kept.join(" ").trim_suffix(",")
        marking = mark(source, house.replace(text, short))
        for other, row in marking.rows { expect row.faults.is_empty() == (other != at) }

        span = marking.rows[at].span else continue
        expect short.contains(marking.typed.text(span).trim_suffix("."))
      }
    }
  }
}

test "a miscopy that ends in a lone letter doesn't take the next field's full stop" {
  expect on_sample(:book, "and Credit", "and Credi t").tally == [1, 0, 0, 0]
  expect on_sample(:book, "Books", "Book's").tally == [1, 0, 0, 0]
}

test "quotation marks round a title are one mistake, and it's the title's" {
  answer = samples.chapter.replace("Salt Roads", "“Salt Roads”")
  blamed = mark(samples.source(:chapter), answer).rows.filter(row => row.fails(:punctuation))
  expect blamed.map(row => row.part.field) == [:book_title]
}

test "a pair of marks round any one field is one mistake, and it's that field's" (
  kind: Kind,
  seed: u32,
) {
  source = invent(kind, [], seed)
  parts = source.parts()
  pairs: List<(Text, Text)> = [
    ("“", "”"), ("\"", "\""), ("‘", "’"), ("«", "»"), ("(", ")"), ("[", "]"), ("*", "*"),
  ]

  for at, part in parts {
    for (open, close) in pairs {
      field = "{part.field.open}{part.fact.in_reference()}{part.field.close}"
      before = parts[..at].map(it => write([it])).map(it => Text(it[..it.size - 1])).join("")
      answer = "{before}{part.field.lead}{open}{field}{close}{write(parts[at + 1..])}"
      expect mark(source, answer).rows.map(row => row.faults.map(fault => fault.strand()))
        == List.filled_by(parts.size, i => if i == at { [Strand.punctuation].list() } else { [] })
    }
  }
}

test "one pair of marks round both a title and its subtitle costs two mistakes" {
  both = "Salt Roads: Caravans and Credit"
  expect on_sample(:book, both, each("*{both}*", "“{both}”")).tally == [0, 0, 0, 2]
}

test "two distractions are no mistake of order when one is in the lost fact's place" {
  book = samples.source(:book)
  authors = samples.book.replace("Tigist Bekele and Kamau, N.", "Dawit Alemu and Tanaka, H.")
  expect on_reference(:book, authors).tally == [2, 0, 0, 0]

  years = samples.book.replace("2015", "2018") + " First edition 2012."
  expect on_reference(:book, years).tally == [2, 0, 0, 0]
  expect mark(book, years).rows[2].faults == [:lured(:reprint_year)]
}

test "a distraction in its rival's place is taken for that, though another is added elsewhere" (
  kind: Kind,
  seed: u32,
) {
  source = invent(kind, [], seed)
  decoys = source.items().filter(item => item.role is :decoy(_))
  for item in decoys {
    :decoy(trap) = item.role else continue
    var parts = source.parts()
    at = parts.find_where(part => is_rival(part, trap, item.fact.in_reference())) else continue
    parts[at].fact = item.fact
    for other in decoys.filter(it => it != item) {
      far_end = if at == parts.size - 1 {
        "{other.fact.in_reference()}: {write(parts)}"
      } else {
        "{write(parts)} {other.fact.in_reference()}"
      }

      expect mark(source, far_end).rows[at].faults == [:lured(trap)]
      expect tally(source, far_end) == [2, 0, 0, 0]
    }
  }
}

test "a slip before a title's own comma is part of one miscopy" {
  book = samples.source(:book, title: "Wax, Gold and Chalk")
  expect tally(book, write(book.parts()).replace("Wax", each("Wx", "Ink"))) == [1, 0, 0, 0]
}

test "any letter that's dropped from a long fact is one miscopy" (kind: Kind, seed: u32, at: u8) {
  source = invent(kind, [], seed)
  for field, part in source.parts() {
    :text(text) = part.fact else continue
    if text.size < 5 or text[0].is_digit() { continue }
    lost = Int(at) % text.size

    // Losing a comma, or the space after one, is a slip of punctuation.
    if text[lost] == ',' or text[..lost].ends_with(",") { continue }
    answer = write(source.parts()).replace(text, "{text[..lost]}{text[lost + 1..]}")
    expect tally(source, answer) == [1, 0, 0, 0]
    expect mark(source, answer).rows[field].faults == [:miscopied]
  }
}

// No source prints any of these, though some are a style's words and some are like a name or a town
// that one does print. No two are like one person's names, since together they'd be a misspelling.
const stray_words: List<Text> = [
  "Amber", "Ivory", "1887", "999", "7th", "Fourth", "Q.", "u", "and", "in", "no", "edition", "Adam",
  "Truth", "Cora", "Delta", "Games", "Olive", "Victory",
]

const stray_gaps: List<Text> = [" ", ", ", ". ", ": ", "; ", " (", ") ", "-", " & ", "? "]

type Strays = List<(u8, u8)> where it.size <= 4

test "any words from nowhere in place of any one fact are that one wrong fact" (
  kind: Kind,
  seed: u32,
  before: Strays,
  after: Strays,
  is_numbered: Bool,
) {
  var made_up = Text(if is_numbered { "1066" } else { "Xyzzy" })
  for (word, gap) in before {
    made_up = samples.one_of(stray_words, word) + samples.one_of(stray_gaps, gap) + made_up
  }

  for (word, gap) in after {
    made_up.add(samples.one_of(stray_gaps, gap) + samples.one_of(stray_words, word))
  }

  source = invent(kind, [], seed)
  for lost in 0..source.parts().size {
    var parts = source.parts()
    parts[lost].fact = :text(made_up)
    marking = mark(source, write(parts))
    expect marking.extras == []
    for at, row in marking.rows {
      expect row.faults == if at == lost { [:unknown] } else { [] }
    }
  }
}

test "a slip in a family name and another before it are still one mistake" {
  expect on_sample(:book, "and Kamau, N.", each("and Kamau N", "& Kamau, N.", "& Kamau N")).tally
    == [0, 0, 0, 1]
}
