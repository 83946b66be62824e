import ../samples
import ../verdicts { on_sample, verdict }

test "the era without a space, or in Amharic, brings back only the calendar" {
  date = each("2007EC", "2007E.C.", "Sene 2007EC", "2007 ዓ.ም.", "2015EC", "2015 ዓ.ም.")
  found = on_sample(:thesis, "2015", date)
  expect found.tally == [1, 0, 0, 0] and found.missed == [:avoid(:ethiopian_year)]
  expect found.passed.has(:find(:year)) == date.contains("2015")
}

test "so it does in a citation" {
  found = verdict(samples.quoted(:thesis), "(Tigist Bekele, 2007EC, p. 63)")
  expect found.tally == [1, 0, 0, 0] and found.missed == [:avoid(:ethiopian_year)]
}

test "any other letters that touch a year make it another year" {
  found = on_sample(:thesis, "2015", each("2015b", "2015e", "2015ecb", "2015e.g."))
  expect found.tally == [1, 0, 0, 0] and found.missed == [:find(:year)]
}
