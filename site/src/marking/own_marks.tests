import ../verdicts { on_sample }

test "a wrong fact's own marks aren't a mistake of punctuation, and the house's still are" {
  for wrong in ["Wanza Boks (Ltd)", "(New) Wanza Boks", "Wanza Boks “Ltd”", "Wanza Boks, Ltd"] {
    expect on_sample(:book, "Wanza Books", wrong).tally == [1, 0, 0, 0]
  }

  expect on_sample(:article, "Quarterly", "Rev. Quart.").tally == [1, 0, 0, 0]
  expect on_sample(:book, "Salt Roads", "Salt Raods Again?").tally == [1, 0, 0, 0]
  expect on_sample(:book, ": Wanza Books", ", Wanza Boks Ltd").tally == [1, 0, 0, 1]
  expect on_sample(:book, "Wanza Books.", "Wanza Boks, Ltd").tally == [1, 0, 0, 1]
}
