import ./names { NameCase }

fn work(case: NameCase, first: Str, second: Str, year: Int = 2000) -> Work {
  Work { author: Author(Name { case, first, second }), year }
}

test "references go word by word, without capitals, accents or punctuation, and then by year" {
  works: List<Work> = [
    work(:family_last, "Pia", "Álvarez"),
    work(:family_last, "Ana", "de"),
    work(:family_last, "Abel", "Desta"),
    work(:ethiopian, "Desta", "Abate"),
    work(:family_last, "Zoe", "Desta"),
    work(:ethiopian, "Destaw", "Abate", year: 2001),
    work(:ethiopian, "Destaw", "Abate", year: 2010),
    work(:family_first, "Kovács", "Eszter"),
    work(:family_last, "Peter", "Kovacs"),
  ]

  expect works.reversed().sorted_by(it => it.rank()) == works
}

test "the other words are those that a name isn't filed under" {
  name = Name { case: :three_part, first: "Tigist", second: "Bekele", grandfather: "Wolde" }
  expect other_words(name) == ["Bekele", "Wolde"]
  expect other_words(work(:family_last, "Nora", "Kamau").author.name) == ["Nora"]
  expect other_words(work(:family_first, "Tanaka", "Hiroshi").author.name) == ["Hiroshi"]
}
