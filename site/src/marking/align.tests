import ../house/style { Kind, write }
import ../samples
import ./words { split }

// Lists whatever isn't simply right, as "field: choice: words".
pub fn odd_ones(kind: Kind, answer: Str) -> List<Text> {
  alignment = align(samples.source(kind), split(answer))
  var found = List<Text>()
  for i, part in alignment.parts {
    spot = alignment.spots[i] else {
      found.push("{part.field.name}: missing")
      continue
    }

    choice = match spot.choice {
      :right => continue
      :miscopied => "miscopied"
      :unknown => "unknown"
      :lured(trap) => trap.name
    }

    found.push("{part.field.name}: {choice}: {alignment.typed.text(spot.span)}")
  }

  found + alignment.extras.map(
    it => "extra: {it.trap?.name else "stray"}: {alignment.typed.text(it.span)}"
  )
}

test "the samples' references are those written by hand" {
  expect Kind.all.map(kind => write(samples.source(kind).parts()))
    == [samples.book, samples.chapter, samples.article, samples.thesis]
}

test "facts are found in another style and another order" {
  answer = "bekele, t. & nora kamau, SILVER THALERS, in red sea historical quarterly vol 12 no 3, 2015, p41-59"
  expect odd_ones(:article, answer) == []
  expect odd_ones(:book, samples.book.replace("2nd edn", "Second edition")) == []
  expect odd_ones(:thesis, samples.thesis.replace("MA thesis", "Unpublished master’s dissertation"))
    == []
}

test "a distraction stands in for its rival, or else is an extra" {
  expect odd_ones(:book, samples.book.replace("2015", "2018")) == ["year: reprint_year: 2018"]
  expect odd_ones(:book, "{samples.book} Reprinted 2018.")
    == ["extra: reprint_year: Reprinted 2018"]
  expect odd_ones(:book, "Dr {samples.book}") == ["extra: honorific: Dr"]
  expect odd_ones(:thesis, samples.thesis.replace("2015", "June 2015")) == ["extra: month: June"]
  expect odd_ones(:thesis, samples.thesis.replace("2015", "June"))
    == ["year: missing", "extra: month: June"]
  expect odd_ones(:thesis, samples.thesis.replace("2015", "2007 E.C."))
    == ["year: ethiopian_year: 2007 E.C."]
  expect odd_ones(:chapter, samples.chapter.replace("Kamau, N.", "Tanaka, H."))
    == ["editor: series_editor: Tanaka, H."]
  expect odd_ones(:chapter, samples.chapter.replace("60–84", "85-98"))
    == ["pages: other_chapter: 85-98"]
}

test "a slip of the pen is a miscopy, and takes nothing from its neighbours" {
  expect odd_ones(:book, samples.book.replace("Nairobi", "Niarobi"))
    == ["place: miscopied: Niarobi"]
  expect odd_ones(:book, samples.book.replace("Bekele", "Bekelle"))
    == ["author: miscopied: Tigist Bekelle"]
  expect odd_ones(:book, samples.book.replace("s and Credit", "s Credit"))
    == ["subtitle: miscopied: Caravans Credit"]
}

test "something that isn't on the source is an attempt at the field whose place it's in" {
  expect odd_ones(:book, samples.book.replace("2015", "2016")) == ["year: unknown: 2016"]
  expect odd_ones(:book, samples.book.replace("Nairobi: Wanza Books", "New York: Penguin"))
    == ["place: unknown: New York", "publisher: unknown: Penguin"]

  expect odd_ones(:thesis, samples.thesis.replace("Tigist Bekele", "Brown, J."))
    == ["author: unknown: Brown, J."]
  expect odd_ones(:thesis, samples.thesis.replace("2015", "May 2015")) == ["extra: stray: May"]
}

test "a fact that's left out is missing" {
  expect odd_ones(:book, samples.book.replace("Nairobi: ", "")) == ["place: missing"]
  expect odd_ones(:thesis, "?!").size == 6
}

test "a miscopy can have punctuation in it" {
  expect odd_ones(:article, samples.article.replace("Historical", "Hist."))
    == ["journal: miscopied: Red Sea Hist. Quarterly"]
  expect odd_ones(:book, samples.book.replace("Wanza Books", "Wanza Boo.ks"))
    == ["publisher: miscopied: Wanza Boo.ks"]
}

test "where two facts are lacking, each takes one phrase and the rest are extra" {
  expect odd_ones(:book, samples.book.replace("Nairobi: Wanza Books", "York, Maine: Penguin"))
    == ["place: unknown: York", "publisher: unknown: Maine", "extra: stray: Penguin"]
  expect odd_ones(:thesis, samples.thesis.replace("Tigist Bekele (2015)", "Brown (n.d.)"))
    == ["author: unknown: Brown", "year: missing", "extra: stray: n.d."]
  expect odd_ones(:book, samples.book.replace("Nairobi", "Nairobi, Kenya"))
    == ["extra: stray: Kenya"]
}

test "a misspelling that's all that stands in a fact's place is still recognised" {
  expect odd_ones(:book, samples.book.replace("Nairobi", "Adma")) == ["place: printing_town: Adma"]
  expect odd_ones(:thesis, samples.thesis.replace("Tigist Bekele", "Bekelle"))
    == ["author: miscopied: Bekelle"]
  expect odd_ones(:book, samples.book.replace("Kamau, N.", "Kamua, N. et al."))
    == ["coauthor: miscopied: Kamua, N.", "extra: stray: et al"]
}

test "two words that are like one person's names are that person, even beside other words" {
  expect odd_ones(:chapter, samples.chapter.replace("Tigist Bekele", "Truth Simone, Xyzzy"))
    == ["author: other_chapter: Truth Simone", "extra: stray: Xyzzy"]
}

test "a wrong year that's like the grandfather's name isn't taken for it" {
  expect odd_ones(:thesis, samples.thesis.replace("2015", "Wilde 1999"))
    == ["year: unknown: Wilde 1999"]
}
