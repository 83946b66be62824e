// Words that aren't on the source, in the place of a fact that's lacking.
import ../house/style { Kind, write }
import ../samples
import ../sources/invent { invent }
import ../verdicts { on_sample }
import ./align { odd_ones }
import ./marking { mark }

test "something that isn't on the source is an attempt at the field whose place it's in" {
  expect odd_ones(:book, samples.book.replace("2015", "2016")) == ["year: unknown: 2016"]
  expect odd_ones(:book, samples.book.replace("Nairobi: Wanza Books", "New York: Penguin"))
    == ["place: unknown: New York", "publisher: unknown: Penguin"]

  expect odd_ones(:thesis, samples.thesis.replace("Tigist Bekele", "Brown, J."))
    == ["author: unknown: Brown, J."]
  expect odd_ones(:thesis, samples.thesis.replace("2015", "May 2015")) == ["extra: stray: May"]
}

test "where two facts are lacking, each takes one phrase and the rest are extra" {
  expect odd_ones(:book, samples.book.replace("Nairobi: Wanza Books", "York, Maine: Penguin"))
    == ["place: unknown: York", "publisher: unknown: Maine", "extra: stray: Penguin"]
  expect odd_ones(:thesis, samples.thesis.replace("Tigist Bekele (2015)", "Brown (n.d.)"))
    == ["author: unknown: Brown", "year: missing", "extra: stray: n.d."]
  expect odd_ones(:book, samples.book.replace("Nairobi", "Nairobi, Kenya"))
    == ["extra: stray: Kenya"]
}

test "one wrong fact is one note, which quotes all of it" {
  expect on_sample(:thesis, "2015", "n.d.").notes
    == ["The source doesn’t give that for the year|n.d.|2015"]
  expect on_sample(:book, "2nd", "Third").notes
    == ["The source doesn’t give that for the edition|Third|2nd"]
  expect on_sample(:book, "Salt Roads", "Gold, Ivory and Slaves").notes
    == ["The source doesn’t give that for the title|Gold, Ivory and Slaves|Salt Roads"]
}

test "a wrong fact is one note even if a word of it is like one on the source" {
  expect on_sample(:book, "Tigist Bekele", "Adam Smith").notes
    == ["The source doesn’t give that for the author|Adam Smith|Tigist Bekele"]
  expect on_sample(:book, "Kamau, N.", "Cora Smith").notes
    == ["The source doesn’t give that for the second author|Cora Smith|Kamau, N."]
  expect on_sample(:book, "Salt Roads", "The Truth about Coffee").notes
    == ["The source doesn’t give that for the title|The Truth about Coffee|Salt Roads"]
}

test "a wrong fact takes the words on both sides of something else in its place" {
  expect on_sample(:thesis, "2015", "early June 1999").notes
    == ["The source doesn’t give that for the year|early … 1999|2015", "Leave out the month|June|"]
}

test "et al. for a second author is one mistake" {
  expect on_sample(:book, "and Kamau, N.", "et al.").tally == [1, 0, 0, 0]
}

// No source prints any of these, though some are a style's words and some are like a name or a town
// that one does print. No two are like one person's names, since together they'd be a misspelling.
const stray_words: List<Text> = [
  "Amber", "Ivory", "1887", "999", "7th", "Fourth", "Q.", "u", "and", "in", "no", "edition", "Adam",
  "Truth", "Cora", "Delta", "Games", "Olive", "Victory",
]

const stray_gaps: List<Text> = [" ", ", ", ". ", ": ", "; ", " (", ") ", "-", " & ", "? "]

type Strays = List<(u8, u8)> where it.size <= 4

test "any words from nowhere in place of any one fact are that one wrong fact" (
  kind: Kind,
  seed: u32,
  before: Strays,
  after: Strays,
  is_numbered: Bool,
) {
  var made_up = Text(if is_numbered { "1066" } else { "Xyzzy" })
  for (word, gap) in before {
    made_up = samples.one_of(stray_words, word) + samples.one_of(stray_gaps, gap) + made_up
  }

  for (word, gap) in after {
    made_up.add(samples.one_of(stray_gaps, gap) + samples.one_of(stray_words, word))
  }

  source = invent(kind, [], seed)
  for lost in 0..source.parts().size {
    var parts = source.parts()
    parts[lost].fact = :text(made_up)
    marking = mark(source, write(parts))
    expect marking.extras == []
    for at, row in marking.rows {
      expect row.faults == if at == lost { [:unknown] } else { [] }
    }
  }
}
