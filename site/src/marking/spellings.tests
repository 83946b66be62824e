import ../verdicts { on_sample }

test "Masters with the right degree, or alone, is one mistake of punctuation" {
  degree = each("Masters of Arts", "Master's of Arts", "Masters of Arts (MA)", "Masters")
  found = on_sample(:thesis, "MA", degree)
  expect found.tally == [0, 0, 0, 1] and found.missed == [:punctuate(:degree)]
}

test "Masters with another degree is one mistake of fact" {
  found = on_sample(:thesis, "MA", each("Masters of Science", "Master's (MSc)"))
  expect found.tally == [1, 0, 0, 0] and found.missed == [:find(:degree)]
}
