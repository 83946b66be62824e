import ../house/names { Name }
import ../house/style { Kind, write }
import ../samples
import ./marking { mark }
import ./words { split }

// Lists whatever isn't simply right, as "field: choice: words".
pub fn odd_ones(kind: Kind, answer: Str) -> List<Text> {
  alignment = align(samples.source(kind), split(answer))
  var found = List<Text>()
  for i, part in alignment.parts {
    spot = alignment.spots[i] else {
      found.push("{part.field.name}: missing")
      continue
    }

    choice = match spot.choice {
      :right => continue
      :miscopied => "miscopied"
      :unknown => "unknown"
      :lured(trap) => trap.name
    }

    found.push("{part.field.name}: {choice}: {alignment.typed.text(spot.span)}")
  }

  found + alignment.extras.map(
    it => "extra: {it.trap?.name else "stray"}: {alignment.typed.text(it.span)}"
  )
}

test "the samples' references are those written by hand" {
  expect Kind.all.map(kind => write(samples.source(kind).parts()))
    == [samples.book, samples.chapter, samples.article, samples.thesis]
}

test "facts are found in another style and another order" {
  answer = "bekele, t. & nora kamau, SILVER THALERS, in red sea historical quarterly vol 12 no 3, 2015, p41-59"
  expect odd_ones(:article, answer) == []
  expect odd_ones(:book, samples.book.replace("2nd edn", "Second edition")) == []
  expect odd_ones(:thesis, samples.thesis.replace("MA thesis", "Unpublished master’s dissertation"))
    == []
}

test "a fact that's left out is missing" {
  expect odd_ones(:book, samples.book.replace("Nairobi: ", "")) == ["place: missing"]
  expect odd_ones(:thesis, "?!").size == 6
}

test "a misspelling that's all that stands in a fact's place is still recognised" {
  expect odd_ones(:book, samples.book.replace("Nairobi", "Adma")) == ["place: printing_town: Adma"]
  expect odd_ones(:thesis, samples.thesis.replace("Tigist Bekele", "Bekelle"))
    == ["author: miscopied: Bekelle"]
  expect odd_ones(:book, samples.book.replace("Kamau, N.", "Kamua, N. et al."))
    == ["coauthor: miscopied: Kamua, N.", "extra: stray: et al"]
}

test "two words that are like one person's names are that person, even beside other words" {
  expect odd_ones(:chapter, samples.chapter.replace("Tigist Bekele", "Truth Simone, Xyzzy"))
    == ["author: other_chapter: Truth Simone", "extra: stray: Xyzzy"]
}

test "the style's own words aren't taken for a name that's nearly the same" {
  andy = Name { case: :family_last, first: "Andy", second: "Edna" }
  book = samples.source(:book, overseer: andy)
  expect mark(book, write(book.parts())).is_flawless()
}
