// The limits that README.md gives. If one of these answers changes, so must README.md.
import ../samples
import ../verdicts { on_citation, on_sample, verdict_with }

test "a title that isn't on the list, before a father's name, is taken for a wrong first name" {
  found = on_sample(:thesis, "Tigist Bekele", "Captain Bekele")
  expect found.tally == [1, 0, 0, 0] and found.headings == ["You miscopied the author"]
}

test "Masters is taken to be alone beside letters that aren't on the list" {
  found = on_sample(:thesis, "MA", "Masters (DBA)")
  expect found.tally == [1, 0, 0, 1] and found.quotes[0] == "DBA"
  expect found.headings == ["Leave out the extra words", "Check the punctuation of the degree"]
}

test "in a citation, a P. after a family name is taken for a stray p." {
  found = on_citation(:book, "(Tigist Bekele and Kamau, P., 2015, p. 63)")
  expect found.tally == [0, 0, 0, 1] and found.headings == ["Check the punctuation of the year"]
}

test "a range with no spaces round its to, or with page said twice, is the wrong pages" {
  found = on_sample(:chapter, "pp. 60–84", each("pp. 60to84", "page 60 to page 84"))
  expect found.tally == [1, 0, 0, 0] and found.missed == [:find(:pages)]
}

test "a style's word at the end of a miscopy costs a mistake of punctuation too" {
  book = samples.source(:book, title: "Seed and Season")
  expect verdict_with(book, "Seed and Season", "Seed Season and").tally == [1, 0, 0, 1]
  expect on_sample(:book, "Salt Roads", "Salt Raods and").tally == [1, 0, 0, 1]
}

test "a note leaves off a wrong fact's last bracket, or a style's word at its end" {
  expect on_sample(:thesis, "MA", "Master's (MSc)").quotes == ["Master's (MSc"]
  expect on_sample(:book, "Nairobi", "n.p.").quotes == ["n."]
}

test "a late bracket isn't marked when the two authors have changed places" {
  found = on_citation(:book, "Kamau and Tigist Bekele (2015, p. 63)")
  expect found.tally == [0, 0, 1, 0]
  expect found.headings == ["You put the second author out of order"]
}
