import ../house/style { write }

fn line(role: Role, fact: Fact) -> Line { Line { look: :credit, item: Item { role, fact } } }

fn thesis() -> Source {
  candidate = Name { case: :ethiopian, first: "Hiwot", second: "Alemu" }
  advisor = Name { case: :family_last, first: "Nora", second: "Kamau" }
  Source {
    kind: :thesis,
    front: [
      line(:wanted(:university), :text("Jimma University")),
      line(:wanted(:title), :text("Bees")),
      line(:wanted(:author), :name(candidate)),
      line(:decoy(:ethiopian_year), :text("2011")),
      line(:wanted(:year), :text("2019")),
    ],
    back: [line(:decoy(:advisor), :name(advisor)), line(:wanted(:degree), :text("MSc"))],
  }
}

test "the reference is read off both pages, in the house order and without the decoys" {
  expect write(thesis().parts()) == "Hiwot Alemu (2019). Bees. MSc thesis, Jimma University."
}

test "a source may lack a subtitle, but not a degree" {
  expect thesis().is_complete()
  expect not Source { ..thesis(), back: [] }.is_complete()
}

test "the kinds of bystanders' names are stated too" {
  expect thesis().names().map(name => name.printed()) == ["Hiwot Alemu", "Nora Kamau"]
}
