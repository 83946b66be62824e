import ../house/names { NameCase }
import ../samples { hiroshi, nora, tigist }
import ./words { split }
import ./written_names { is_misspelled }

fn slip_in(name: Name, text: Str) -> NameSlip? { slip(name, split(text).words) }

test "each way of miswriting an Ethiopian name is told apart" {
  expect slip_in(tigist, "Tigist Bekele") is none
  expect slip_in(tigist, "Tigist, Bekele") == :comma
  expect slip_in(tigist, "Bekele, T.") == :father_first
  expect slip_in(tigist, "Bekele Tigist") == :father_first
  expect slip_in(tigist, "T. Bekele") == :shortened
  expect slip_in(tigist, "Tigist B.") == :shortened
  expect slip_in(tigist, "Wolde, T. B.") == :grandfather_kept
  expect slip_in(tigist, "Tigist Bekele W.") == :grandfather_kept
  expect slip_in(tigist, "Tigist Bekele, TBW") == :grandfather_kept
  expect slip_in(tigist, "Tigist Bekele, T.") == :initial_added
  expect slip_in(tigist, "Tigist") == :incomplete
}

test "each way of miswriting a family name is told apart" {
  expect slip_in(nora, "Kamau, N.") is none and slip_in(hiroshi, "Tanaka, H.") is none
  expect slip_in(nora, "Nora Kamau") == :family_not_first
  expect slip_in(nora, "N. Kamau") == :family_not_first
  expect slip_in(nora, "Kamau, Nora") == :spelled_out
  expect slip_in(nora, "Kamau, K.") == :incomplete
  expect slip_in(hiroshi, "Hiroshi, T.") == :given_as_family
}

test "one spelling is right or wrong by the stated kind alone" {
  (stated, guessed) = (each(NameCase.all), each(NameCase.all))
  name = Name { case: stated, first: "Helen", second: "Simon" }
  expect (slip_in(name, Name { ..name, case: guessed }.in_reference()) is none)
    == (stated.kind == guessed.kind)
}

test "a misspelling isn't a breach of the rule" {
  expect slip_in(tigist, "Tigst Bekele") is none
  expect is_misspelled(tigist, split("Tigst Bekele").words)
  expect not is_misspelled(tigist, split("Bekele, T.").words)
}

test "a name whose words are nearly the same, or very short, is still taken as it's written" {
  haile = Name { case: :ethiopian, first: "Haile", second: "Hailu" }
  expect slip_in(haile, "Haile Hailu") is none and slip_in(haile, "Hailu Haile") == :father_first
  expect not is_misspelled(haile, split("Haile Hailu").words)
  expect slip_in(Name { case: :family_first, first: "Li", second: "Na" }, "Li, N.") is none
}
