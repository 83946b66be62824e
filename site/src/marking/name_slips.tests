import ../house/names { NameCase }
import ../house/style { Kind, write }
import ../samples { hiroshi, nora, tigist }
import ../sources/invent { invent }
import ../sources/skills { Skill }
import ../verdicts { on_sample, tally }
import ./words { split }
import ./written_names { is_misspelled }

fn slip_in(name: Name, text: Str) -> NameSlip? { slip(name, split(text).words) }

test "each way of miswriting an Ethiopian name is told apart" {
  expect slip_in(tigist, "Tigist Bekele") is none
  expect slip_in(tigist, "Tigist, Bekele") == :comma
  expect slip_in(tigist, "Bekele, T.") == :father_first
  expect slip_in(tigist, "Bekele Tigist") == :father_first
  expect slip_in(tigist, "T. Bekele") == :shortened
  expect slip_in(tigist, "Tigist B.") == :shortened
  expect slip_in(tigist, "Wolde, T. B.") == :grandfather_kept
  expect slip_in(tigist, "Tigist Bekele W.") == :grandfather_kept
  expect slip_in(tigist, "Tigist Bekele, TBW") == :grandfather_kept
  expect slip_in(tigist, "Tigist Bekele, T.") == :initial_added
  expect slip_in(tigist, "Tigist") == :incomplete
}

test "each way of miswriting a family name is told apart" {
  expect slip_in(nora, "Kamau, N.") is none and slip_in(hiroshi, "Tanaka, H.") is none
  expect slip_in(nora, "Nora Kamau") == :family_not_first
  expect slip_in(nora, "N. Kamau") == :family_not_first
  expect slip_in(nora, "Kamau, Nora") == :spelled_out
  expect slip_in(nora, "Kamau, K.") == :incomplete
  expect slip_in(hiroshi, "Hiroshi, T.") == :given_as_family
}

test "one spelling is right or wrong by the stated kind alone" {
  (stated, guessed) = (each(NameCase.all), each(NameCase.all))
  name = Name { case: stated, first: "Helen", second: "Simon" }
  expect (slip_in(name, Name { ..name, case: guessed }.in_reference()) is none)
    == (stated.kind == guessed.kind)
}

test "a misspelling isn't a breach of the rule" {
  expect slip_in(tigist, "Tigst Bekele") is none
  expect is_misspelled(tigist, split("Tigst Bekele").words)
  expect not is_misspelled(tigist, split("Bekele, T.").words)
}

test "a name whose words are nearly the same, or very short, is still taken as it's written" {
  haile = Name { case: :ethiopian, first: "Haile", second: "Hailu" }
  expect slip_in(haile, "Haile Hailu") is none and slip_in(haile, "Hailu Haile") == :father_first
  expect not is_misspelled(haile, split("Haile Hailu").words)
  expect slip_in(Name { case: :family_first, first: "Li", second: "Na" }, "Li, N.") is none
}

test "a name that's cited as another kind is one mistake, in names" (
  kind: Kind,
  seed: u32,
  stated: NameCase,
  guessed: NameCase,
) {
  source = invent(kind, [Skill.name(stated)], seed)
  var parts = source.parts()
  :name(name) = parts[0].fact else panic("an author has a name")
  parts[0].fact = :name(Name { ..name, case: guessed })
  expect tally(source, write(parts)) == [0, if stated.kind == guessed.kind { 0 } else { 1 }, 0, 0]
}

test "a name in another form costs one mistake under names, and nothing else" (
  kind: Kind,
  seed: u32,
  which: u8,
) {
  source = invent(kind, [], seed)
  for part in source.parts() {
    :name(name) = part.fact else continue
    forms = samples.forms_of(name).filter(form => form != name.in_reference())
    answer = write(source.parts()).replace(name.in_reference(), forms[Int(which) % forms.size])
    expect tally(source, answer) == [0, 1, 0, 0]
  }
}

test "half a name, an initial, a title or the grandfather's name is still a mistake under names" {
  for name in ["Bekele", "Tigist K.", "Tigist Wolde", "Tigist BW"] {
    expect on_sample(:thesis, "Tigist Bekele", name).tally == [0, 1, 0, 0]
  }

  for name in [
    "Dr Bekele", "Prof Bekele", "Ato Bekele", "W/ro Bekele", "Tigist, Kebede", "Kebede Tigist",
    "Bekele Kebede", "Tigist et al.", "Tigist Maria Bekele", "Tigist Tanaka",
  ] {
    expect on_sample(:thesis, "Tigist Bekele", name).tally == [1, 1, 0, 0]
  }

  expect on_sample(:book, "Kamau, N.", "John Kamau").tally == [1, 1, 0, 0]
}

test "a three-part name with its initials last is no mistake of fact" {
  expect on_sample(:book, "Tigist Bekele", each("Bekele Wolde, T.", "Wolde TB")).tally
    == [0, 1, 0, 0]
}
