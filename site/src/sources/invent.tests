import codec
import sha256
import ./source { Item }

test "a source has all that its reference needs, and tests what it was asked to" (
  kind: Kind,
  skills: List<Skill>,
  seed: u32,
) {
  source = invent(kind, skills, seed)
  expect source == invent(kind, skills, seed)
  expect source.is_complete()
  if skills.first() is some(skill) { expect skill.is_tested_by(source) == skill.fits(kind) }
}

test "every skill fits some kind of source" (skill: Skill) {
  expect Kind.all.any(kind => skill.counterpart().fits(kind))
}

test "no fact on a source is part of another" {
  kind = each(Kind.all)
  everything =
    traps_in(kind).map(trap => Skill.avoid(trap)) + kind.fields().map(field => Skill.find(field))

  for seed in 0..300 {
    texts = invent(kind, everything, seed).items().map(spaced)
    for i, text in texts {
      for j, other in texts { expect i == j or not text.contains(other) }
    }
  }
}

fn spaced(item: Item) -> Text {
  " {item.fact.printed().lower_ascii().replace("–", " ").replace(",", "")} "
}

test "sources vary, and an optional fact is only sometimes there" {
  books = List.filled_by(40, seed => invent(:book, [], seed))
  expect 5 < books.count(book => book.prints(:wanted(:subtitle))) < 35
  expect 5 < books.count(book => book.prints(:decoy(:reprint_year))) < 35
  expect Set.of(books.map(book => book.parts()[0].fact.printed())).size > 30
}

fn fingerprint(kind: Kind) -> Text {
  var printed = ""
  for seed in 0..200 {
    for item in invent(kind, [], seed).items() { printed.add("{item.fact.printed()}|") }
  }

  codec.hex(sha256.sha256(printed))[..12]
}

// A round is saved as its seed. If this fails, a student who is halfway through an answer would
// come back to another source, so change these only on purpose.
test "a seed gives the source that it always has" {
  expect Kind.all.map(fingerprint)
    == ["a960c52e1828", "e8497faeb4b7", "b99d9d1b935c", "5fbdd9efca62"]
}

test "a family name's punctuation shares its author with a kind of family name that's asked for" (
  kind: Kind,
  seed: u32,
) {
  skills: List<Skill> = [:punctuate_family_name, :name(:ethiopian), :name(:family_first)]
  source = invent(kind, skills, seed)
  expect skills[0].is_tested_by(source) and skills[2].is_tested_by(source)
}
