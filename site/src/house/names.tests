test "the same spelling is cited three ways, by its stated kind" {
  name = Name { case: :ethiopian, first: "Hanna", second: "Simon" }
  expect name.cited() == "Hanna Simon"
  expect Name { ..name, case: :family_last }.cited() == "Simon, H."
  expect Name { ..name, case: :family_first }.cited() == "Hanna, S."
}

test "a lookalike follows its kind" {
  expect Name { case: :ethiopian_lookalike, first: "Ruth", second: "Simon" }.cited() == "Ruth Simon"
  expect Name { case: :family_lookalike, first: "Meron", second: "Desta" }.cited() == "Desta, M."
}

test "a grandfather's name is printed and explained, but isn't cited" {
  name = Name { case: :three_part, first: "Tigist", second: "Bekele", grandfather: "Worku" }
  expect name.printed() == "Tigist Bekele Worku"
  expect name.cited() == "Tigist Bekele"
  expect name.explained()
    == [("Tigist", "own name"), ("Bekele", "father’s name"), ("Worku", "grandfather’s name")]
}
