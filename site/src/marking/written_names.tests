import ../house/names { NameCase }
import ../sources/stock
import ./words { keys_of, split }

const tigist = Name { case: :three_part, first: "Tigist", second: "Bekele", grandfather: "Wolde" }
const nora = Name { case: :family_last, first: "Nora", second: "Kamau" }
const hiroshi = Name { case: :family_first, first: "Tanaka", second: "Hiroshi" }

fn slip_in(name: Name, text: Str) -> NameSlip? { slip(name, split(text).words) }

test "each way of miswriting an Ethiopian name is told apart" {
  expect slip_in(tigist, "Tigist Bekele") is none
  expect slip_in(tigist, "Tigist, Bekele") == :comma
  expect slip_in(tigist, "Bekele, T.") == :father_first
  expect slip_in(tigist, "Bekele Tigist") == :father_first
  expect slip_in(tigist, "T. Bekele") == :shortened
  expect slip_in(tigist, "Tigist B.") == :shortened
  expect slip_in(tigist, "Wolde, T. B.") == :grandfather_kept
  expect slip_in(tigist, "Tigist Bekele W.") == :grandfather_kept
  expect slip_in(tigist, "Tigist Bekele, TBW") == :grandfather_kept
  expect slip_in(tigist, "Tigist Bekele, T.") == :initial_added
  expect slip_in(tigist, "Tigist") == :incomplete
}

test "each way of miswriting a family name is told apart" {
  expect slip_in(nora, "Kamau, N.") is none and slip_in(hiroshi, "Tanaka, H.") is none
  expect slip_in(nora, "Nora Kamau") == :family_not_first
  expect slip_in(nora, "N. Kamau") == :family_not_first
  expect slip_in(nora, "Kamau, Nora") == :spelled_out
  expect slip_in(nora, "Kamau, K.") == :incomplete
  expect slip_in(hiroshi, "Hiroshi, T.") == :given_as_family
}

test "one spelling is right or wrong by the stated kind alone" {
  (stated, guessed) = (each(NameCase.all), each(NameCase.all))
  name = Name { case: stated, first: "Helen", second: "Simon" }
  expect (slip_in(name, Name { ..name, case: guessed }.in_reference()) is none)
    == (stated.kind == guessed.kind)
}

test "a misspelling isn't a breach of the rule" {
  expect slip_in(tigist, "Tigst Bekele") is none
  expect is_misspelled(tigist, split("Tigst Bekele").words)
  expect not is_misspelled(tigist, split("Bekele, T.").words)
}

test "a name whose words are nearly the same, or very short, is still taken as it's written" {
  haile = Name { case: :ethiopian, first: "Haile", second: "Hailu" }
  expect slip_in(haile, "Haile Hailu") is none and slip_in(haile, "Hailu Haile") == :father_first
  expect not is_misspelled(haile, split("Haile Hailu").words)
  expect slip_in(Name { case: :family_first, first: "Li", second: "Na" }, "Li, N.") is none
}

fn widened(name: Name, text: Str, at: Int) -> Text {
  typed = split(text)
  is_free = List.filled(typed.words.size, true)
  typed.text(widen(name, typed.words, is_free, Span { start: at, end: at + 1 }))
}

test "a name takes in its own initials, and not the next author's" {
  expect widened(tigist, "Wolde, T.B. and Kamau", 0) == "Wolde, T.B."
  expect widened(tigist, "by T. Bekele (2019)", 2) == "T. Bekele"
  expect widened(tigist, "Tigist Bekele, W. Okafor", 0) == "Tigist Bekele"
}

test "no name in the stock could be taken for another, or for a word of a title" {
  names = stock.ethiopian_own_names
    + stock.ethiopian_fathers
    + stock.shared_given_names
    + stock.shared_second_names
    + stock.given_names
    + stock.family_names
    + stock.family_first_names.flat_map(name => [name.0, name.1])

  others = stock.publishers
    + stock.places
    + stock.printers
    + stock.printing_towns
    + stock.universities
    + stock.districts
    + stock.subjects.flat_map(
      it => it.papers + it.theses + it.books.flat_map(book => [book.0, book.1])
    )

  words = Set.of((names + others).flat_map(keys_of))
  for first in names {
    name = Name { case: :ethiopian, first, second: first }
    for word in words {
      expect meant_word(name, word) is none or [word] == keys_of(first)
    }
  }
}
