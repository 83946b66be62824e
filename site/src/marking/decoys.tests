import ../house/style { Kind, Part, write }
import ../samples
import ../sources/invent { invent }
import ../verdicts { on_reference, tally }
import ./align { odd_ones }
import ./marking { mark }

test "a distraction stands in for its rival, or else is an extra" {
  expect odd_ones(:book, samples.book.replace("2015", "2018")) == ["year: reprint_year: 2018"]
  expect odd_ones(:book, "{samples.book} Reprinted 2018.")
    == ["extra: reprint_year: Reprinted 2018"]
  expect odd_ones(:book, "Dr {samples.book}") == ["extra: honorific: Dr"]
  expect odd_ones(:thesis, samples.thesis.replace("2015", "June 2015")) == ["extra: month: June"]
  expect odd_ones(:thesis, samples.thesis.replace("2015", "June"))
    == ["year: missing", "extra: month: June"]
  expect odd_ones(:thesis, samples.thesis.replace("2015", "2007 E.C."))
    == ["year: ethiopian_year: 2007 E.C."]
  expect odd_ones(:chapter, samples.chapter.replace("Kamau, N.", "Tanaka, H."))
    == ["editor: series_editor: Tanaka, H."]
  expect odd_ones(:chapter, samples.chapter.replace("60–84", "85-98"))
    == ["pages: other_chapter: 85-98"]
}

test "any distraction that's put in its rival's place is named" (kind: Kind, seed: u32) {
  source = invent(kind, [], seed)
  for item in source.items() {
    :decoy(trap) = item.role else continue
    var parts = source.parts()
    at = parts.find_where(part => is_rival(part, trap, item.fact.in_reference())) else continue
    parts[at].fact = item.fact
    expect mark(source, write(parts)).rows[at].faults == [:lured(trap)]
    expect tally(source, write(parts)) == [1, 0, 0, 0]
  }
}

fn is_rival(part: Part, trap: Trap, decoy: Str) -> Bool {
  if trap != :other_chapter { return trap.rivals().has(part.field) }
  part.field
    == if decoy.contains("–") {
      :pages
    } else if decoy.count(" ") == 1 {
      :author
    } else {
      :chapter_title
    }
}

test "two distractions are no mistake of order when one is in the lost fact's place" {
  book = samples.source(:book)
  authors = samples.book.replace("Tigist Bekele and Kamau, N.", "Dawit Alemu and Tanaka, H.")
  expect on_reference(:book, authors).tally == [2, 0, 0, 0]

  years = samples.book.replace("2015", "2018") + " First edition 2012."
  expect on_reference(:book, years).tally == [2, 0, 0, 0]
  expect mark(book, years).rows[2].faults == [:lured(:reprint_year)]
}

test "a distraction in its rival's place is taken for that, though another is added elsewhere" (
  kind: Kind,
  seed: u32,
) {
  source = invent(kind, [], seed)
  decoys = source.items().filter(item => item.role is :decoy(_))
  for item in decoys {
    :decoy(trap) = item.role else continue
    var parts = source.parts()
    at = parts.find_where(part => is_rival(part, trap, item.fact.in_reference())) else continue
    parts[at].fact = item.fact
    for other in decoys.filter(it => it != item) {
      far_end = if at == parts.size - 1 {
        "{other.fact.in_reference()}: {write(parts)}"
      } else {
        "{write(parts)} {other.fact.in_reference()}"
      }

      expect mark(source, far_end).rows[at].faults == [:lured(trap)]
      expect tally(source, far_end) == [2, 0, 0, 0]
    }
  }
}
