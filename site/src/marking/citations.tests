// How a citation in the text is marked.
import ../house/names { NameCase }
import ../house/style { Kind, Part, write }
import ../samples
import ../sources/invent { invent_to_cite }
import ../verdicts { on_citation, tally }
import ./corrections { corrections }
import ./highlights { highlight }
import ./house_copy { is_house_copy }
import ./marking { mark }
import ./pieces { pieces }
import ./words { find_run, keys_of, split }

test "the house citation is flawless, with or without a full stop after it" (
  kind: Kind,
  seed: u32,
) {
  source = invent_to_cite(kind, [], seed)
  for stop in ["", "."] {
    marking = mark(source, write(source.parts()) + stop)
    expect marking.is_flawless()
    for row in marking.rows {
      expect row.passes(:facts) and row.passes(:order) and row.passes(:punctuation)
      expect row.passes(:names) == (row.part.fact is :name(_))
    }
  }
}

test "a father's name alone and a family name with its initial are mistakes under names" {
  expect on_citation(:book, "(Bekele and Kamau, N., 2015, p. 63)").notes == [
    "The author’s name breaks its rule|Bekele|Tigist Bekele",
    "The second author’s name breaks its rule|Kamau, N.|Kamau",
  ]
}

test "a name in any other form costs one mistake under names, and nothing else" (
  kind: Kind,
  seed: u32,
  case: NameCase,
) {
  source = invent_to_cite(kind, [:name(case)], seed)
  for part in source.parts() {
    :name(name) = part.fact else continue
    for form in samples.forms_of(name).filter(form => form != part.cited()) {
      expect tally(source, write(source.parts()).replace(part.cited(), form)) == [0, 1, 0, 0]
    }
  }
}

test "an ampersand is the second author's punctuation" {
  expect on_citation(:book, "(Tigist Bekele & Kamau, 2015, p. 63)").notes
    == ["Check the punctuation of the second author|Bekele & Kamau|Bekele and Kamau"]
}

test "a year that's put first is one mistake of order, and nothing is called missing" {
  expect on_citation(:chapter, "(2015, Tigist Bekele, p. 63)").notes
    == ["You put the year out of order||"]
}

test "anything else from the pages is extra words" {
  for words in ["Salt Roads", "Unity Offset", "Adama", "Sources for the African Past", "2nd"] {
    expect on_citation(:book, "(Tigist Bekele and Kamau, {words}, 2015, p. 63)").notes
      == ["Leave out the extra words|{words}|"]
  }
}

test "letters after a family name are a wrong year, unless they're an initial" {
  expect on_citation(:book, "(Tigist Bekele and Kamau, c. 1887, p. 63)").notes
    == ["The source doesn’t give that for the year|c. 1887|2015"]
  expect on_citation(:book, "(Tigist Bekele and Kamau, C., 2015, p. 63)").tally == [0, 1, 0, 0]
  expect on_citation(:book, "(Tigist Bekele and Kamau, N., p. 63)").tally == [1, 1, 0, 0]
  expect on_citation(:book, "(Tigist Bekele and Kamau, n.d., p. 63)").notes
    == ["The source doesn’t give that for the year|n.d.|2015"]
}

test "the editor, the counter and the range are each one mistake, and the page can be left out" {
  (answer, note) = each(
    ("(Kamau, 2015, p. 63)", "You took the book’s editor for the author|Kamau|Tigist Bekele"),
    ("(Tigist Bekele, 2015, p. 71)", "You took the PDF reader’s counter for the page|71|63"),
    ("(Tigist Bekele, 2015, pp. 60–84)", "You took the page range for the page|pp. 60–84|63"),
    ("(Tigist Bekele, 2015)", "You left out the page||63"),
  )

  expect on_citation(:chapter, answer).notes == [note]
}

test "however much of the counter or the range is copied, it's that one mistake" {
  for page in ["p. 71 of 240", "p. 240", "p. 71/240", "p. 71–72"] {
    expect on_citation(:chapter, "(Tigist Bekele, 2015, {page})").notes
      == ["You took the PDF reader’s counter for the page|{page[3..]}|63"]
  }

  for page in ["pp. 60-84", "pp.60–84", "pp. 60–85", "pp. 59–84", "p. 60–84", "p. 60"] {
    expect on_citation(:chapter, "(Tigist Bekele, 2015, {page}).").notes
      == ["You took the page range for the page|{page.trim_prefix("p. ")}|63"]
  }

  expect on_citation(:chapter, "(Tigist Bekele, 2015, p. 63 of 240)").notes
    == ["Leave out the PDF reader’s counter|of 240|"]
  expect on_citation(:chapter, "(Tigist Bekele, 2015, pp. 60–84, p. 63)").notes
    == ["Leave out the page range|pp. 60–84|"]
}

test "a number after p. is a try at the page, and not at the year" {
  (year, page) =
    ("The source doesn’t give that for the year", "The source doesn’t give that for the page")
  expect on_citation(:thesis, "(Tigist Bekele, 1999, p. 99)").notes
    == ["{year}|1999|2015", "{page}|99|63"]
  expect on_citation(:thesis, "(Tigist Bekele, p. 99)").notes
    == ["You left out the year||2015", "{page}|99|63"]
}

test "p. isn't taken for a family name's initial" {
  expect on_citation(:book, "(Tigist Bekele and Kamau, p. 63)").notes
    == ["You left out the year||2015"]
}

// This is where the proof that the house citation is flawless stops, since it starts from words.
test "the house citation splits into the words that the proof asks for" (kind: Kind, seed: Int) {
  parts = invent_to_cite(kind, [], seed).parts()
  typed = split(write(parts))
  spans = parts.filter_map(part => find_run(typed.keys(), keys_of(part.cited())))
  claim is_house_copy(typed, parts, spans)
}

test "any character that's dropped from a citation or added to it is a mistake" (
  kind: Kind,
  seed: u32,
  at: u8,
  pick: u8,
) {
  source = invent_to_cite(kind, [], seed)
  house = write(source.parts()).char_list()
  typos = `.,:;()"-'&qP2`.char_list()
  place = Int(at) % house.size
  for middle in [List<Char>(), [typos[Int(pick) % typos.size], house[place]].list()] {
    answer = (house[..place] + middle + house[place + 1..]).map(c => "{c}").join("")
    expect not mark(source, answer).is_flawless()
  }
}

// Each part keeps its own words, and the brackets stay outside them all.
fn rearranged(parts: [Part]) -> Text {
  var text = ""
  for part in parts {
    if not text.is_empty() {
      text.add(if part.field == :coauthor { " and " } else { ", " })
    }

    text.add("{if part.field == :page { "p. " } else { "" }}{part.cited()}")
  }

  "({text})"
}

test "any fact of a citation that's moved or left out is that one mistake" (kind: Kind, seed: u32) {
  source = invent_to_cite(kind, [], seed)
  for from, part in source.parts() {
    rest = source.parts().filter(other => other != part)
    expect tally(source, rearranged(rest)) == [1, 0, 0, 0]
    expect mark(source, rearranged(rest)).rows[from].faults == [:missing]
    for to in 0..=rest.size {
      moved = rearranged(rest[..to] + [part] + rest[to..])
      expect tally(source, moved) == [0, 0, if to == from { 0 } else { 1 }, 0]
    }
  }
}

test "any distraction that's cited in its rival's place is one mistake, and is named" (
  kind: Kind,
  seed: u32,
) {
  source = invent_to_cite(kind, [], seed)
  for item in source.items() {
    :decoy(trap) = item.role else continue
    var parts = source.parts()
    at = parts.find_where(part => trap.rivals().has(part.field)) else continue
    parts[at].fact = item.fact
    marking = mark(source, write(parts))
    expect marking.rows[at].faults == [:lured(trap)] and tally(source, write(parts)) == [1, 0, 0, 0]
    expect source.items().filter(it => highlight(marking, it) == :taken) == [item]
  }
}

test "words from nowhere in place of any fact of a citation are that one wrong fact" (
  kind: Kind,
  seed: u32,
) {
  source = invent_to_cite(kind, [], seed)
  for made_up in [
    "Xyzzy",
    "1066",
    "n.d.",
    "et al.",
    "Adam Smith",
    "Smith, Q.",
    "xii",
    "999–1001",
    "q. 1887",
    "n.p.",
    "no date",
    "Amber, Ivory and 7th",
    "ibid.",
  ] {
    for lost in 0..source.parts().size {
      var parts = source.parts()
      parts[lost].fact = :text(made_up)
      marking = mark(source, write(parts))
      expect marking.extras == []
      for at, row in marking.rows {
        expect row.faults == if at == lost { [:unknown] } else { [] }
      }
    }
  }
}

test "any jumble of the desk's words can be marked as a citation, and its marks can be shown" (
  kind: Kind,
  picks: List<(u8, u8)>,
) {
  source = samples.quoted(kind)
  printed = source.lines().map(line => "{line.before} {line.item?.fact.printed() else ""} p. pp")
  words = split(printed.join(" ")).words
  gaps: List<Text> = [" ", ", ", "–", " (", ") "]
  answer = picks.map(((word, gap)) => words[Int(word) % words.size].text + gaps[gap % 5]).join("")
  marking = mark(source, answer)
  expect corrections(marking).size == tally(source, answer).sum()
  expect pieces(marking).map(it => it.before + it.words + it.after).join("")
    == marking.typed.between(0, marking.typed.words.size)
}
