test "the same spelling is cited three ways, by its stated kind" {
  name = Name { case: :ethiopian, first: "Hanna", second: "Simon" }
  expect name.in_reference() == "Hanna Simon"
  expect Name { ..name, case: :family_last }.in_reference() == "Simon, H."
  expect Name { ..name, case: :family_first }.in_reference() == "Hanna, S."
}

test "a lookalike follows its kind" {
  expect Name { case: :ethiopian_lookalike, first: "Ruth", second: "Simon" }.in_reference()
    == "Ruth Simon"
  expect Name { case: :family_lookalike, first: "Meron", second: "Desta" }.in_reference()
    == "Desta, M."
}

test "a grandfather's name is printed and explained, but isn't cited" {
  name = Name { case: :three_part, first: "Tigist", second: "Bekele", grandfather: "Worku" }
  expect name.printed() == "Tigist Bekele Worku"
  expect name.in_reference() == "Tigist Bekele"
  expect name.explained()
    == [("Tigist", "own name"), ("Bekele", "father’s name"), ("Worku", "grandfather’s name")]
}

test "in the text an Ethiopian name is whole, and any other is the family name alone" {
  (case, in_text, filed_under) = each(
    (NameCase.ethiopian_lookalike, "Hanna Simon", "Hanna"),
    (NameCase.family_last, "Simon", "Simon"),
    (NameCase.family_first, "Hanna", "Hanna"),
  )

  name = Name { case, first: "Hanna", second: "Simon" }
  expect name.in_text() == in_text and name.filed_under() == filed_under
}
