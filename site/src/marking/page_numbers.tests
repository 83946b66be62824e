import ../samples
import ../verdicts { on_sample, verdict }

test "pg. in a citation is one mistake of punctuation" {
  found = verdict(samples.quoted(:thesis), "(Tigist Bekele, 2015, pg. 63)")
  expect found.tally == [0, 0, 0, 1] and found.missed == [:punctuate(:page)]
  expect found.passed.has(:avoid(:pdf_counter))
}

test "the right pages after pgs., or joined by to, are one mistake of punctuation" {
  found = on_sample(:chapter, "pp. 60–84", each("pgs. 60–84", "pp. 60 to 84"))
  expect found.tally == [0, 0, 0, 1] and found.missed == [:punctuate(:pages)]
}

test "the wrong pages, joined by to, are one mistake of fact" {
  found = on_sample(:chapter, "60–84", "60 to 90")
  expect found.tally == [1, 0, 0, 0] and found.missed == [:find(:pages)]

  cited = verdict(samples.quoted(:chapter), "(Tigist Bekele, 2015, pp. 60 to 84)")
  expect cited.tally == [1, 0, 0, 0] and cited.missed == [:avoid(:page_range)]
}
