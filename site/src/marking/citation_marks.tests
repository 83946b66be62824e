import ../house/style { Kind }
import ../samples
import ../sources/invent { invent_to_cite }
import ../verdicts { on_citation, tally }
import ./marking { mark }

test "leaving off both brackets is one mistake, the author's" (kind: Kind, seed: u32) {
  source = invent_to_cite(kind, [], seed)
  house = write(source.parts())
  for (open, close) in [("", ""), ("", "."), ("[", "]"), ("[", "]."), ("“", "”")] {
    answer = "{open}{house[1..house.size - 1]}{close}"
    expect tally(source, answer) == [0, 0, 0, 1]
      and mark(source, answer).rows[0].fails(:punctuation)
  }
}

test "the note on both brackets shows both, even after a distraction" {
  note = "Check the punctuation of the author|Tigist Bekele …|(Tigist Bekele …)"
  expect on_citation(:thesis, "Tigist Bekele, 2015, p. 63").notes == [note]
  expect on_citation(:book, "Dr Tigist Bekele and Kamau, 2015, p. 63").notes
    == ["Leave out the honorific|Dr|", note]
  expect on_citation(:thesis, "2015, Tigist Bekele, p. 63.").notes
    == ["You put the year out of order||", note]
  expect on_citation(:thesis, "[Tigist Bekele, 2015, p. 63]").notes
    == ["Check the punctuation of the author|[Tigist Bekele …]|(Tigist Bekele …)"]
}

test "one bracket that's left off is the mistake of the field beside it" {
  expect on_citation(:thesis, "Tigist Bekele, 2015, p. 63)").notes
    == ["Check the punctuation of the author|Tigist Bekele|(Tigist Bekele"]
  expect on_citation(:thesis, "(Tigist Bekele, 2015, p. 63.").notes
    == ["Check the punctuation of the page|63.|63)"]
}

test "a bracket that opens at the year is one mistake, the author's, and the year's isn't marked" (
  kind: Kind,
  seed: u32,
) {
  source = invent_to_cite(kind, [], seed)
  house = write(source.parts())
  for (bracket, stop) in [(" (", ""), (" (", "."), (", (", "")] {
    answer = house[1..].replace_first(", ", bracket) + stop
    expect tally(source, answer) == [0, 0, 0, 1]
    for row in mark(source, answer).rows {
      expect row.fails(:punctuation) == (row.part.field == :author)
      expect row.passes(:punctuation) == (row.part.field is :coauthor | :page)
    }
  }
}

test "the note on a late bracket shows both where it is and where it goes" {
  heading = "Check the punctuation of the author"
  note = "{heading}|Tigist Bekele (2015|(Tigist Bekele, 2015"
  expect on_citation(:thesis, "Tigist Bekele (2015, p. 63)").notes == [note]
  expect on_citation(:book, "Tigist Bekele and Kamau (2015, p. 63)").notes
    == ["{heading}|Tigist Bekele and Kamau (2015|(Tigist Bekele and Kamau, 2015"]
  expect on_citation(:thesis, "Tigist Bekele (2015)").notes == ["You left out the page||63", note]
  expect on_citation(:thesis, "As Tigist Bekele (2015, p. 63) argues").notes
    == ["Leave out the extra words|As|", "Leave out the extra words|argues|", note]
}

fn blamed_for_punctuation(kind: Kind, answer: Str) -> List<Text> {
  rows = mark(samples.quoted(kind), answer).rows
  rows.filter(row => row.fails(:punctuation)).map(row => Text(row.part.field.name))
}

test "a late bracket hides no other mistake" {
  expect on_citation(:thesis, "Bekele (2015, p. 63)").tally == [0, 1, 0, 1]
  expect on_citation(:thesis, "Tigist Bekele (2007, p. 63)").tally == [1, 0, 0, 1]
  expect blamed_for_punctuation(:book, "Tigist Bekele & Kamau (2015, p. 63)")
    == ["author", "coauthor"]
  expect blamed_for_punctuation(:thesis, "Tigist Bekele (2015: 63)") == ["author", "page"]
  for answer in [
    "Tigist Bekele; (2015, p. 63)",
    "Tigist Bekele (2015), p. 63",
    "Tigist Bekele (2015, p. 63",
  ] {
    expect blamed_for_punctuation(:thesis, answer) == ["author", "year"]
  }
}

test "any other misplaced bracket costs two mistakes" {
  answer = each("Tigist Bekele, 2015 (p. 63)", "(Tigist Bekele, 2015), p. 63")
  expect on_citation(:thesis, answer).tally == [0, 0, 0, 2]
}

test "a bracket before the year is the year's if it's a spare one, or the author can't be blamed" {
  expect blamed_for_punctuation(:thesis, "(Tigist Bekele (2015, p. 63)") == ["year"]
  expect blamed_for_punctuation(:book, "Kamau (2015, p. 63)") == ["year"]
  expect blamed_for_punctuation(:book, "Smith and Kamau (2015, p. 63)") == ["year"]
}

test "pp. is a slip of punctuation before one page, and a range still needs its comma" {
  expect on_citation(:chapter, "(Tigist Bekele, 2015, pp. 63)").tally == [0, 0, 0, 1]
  expect on_citation(:chapter, "(Tigist Bekele, 2015 pp. 60–84)").notes[1..]
    == ["Check the punctuation of the page|2015 pp. 60–84|2015, p. 63"]
}
