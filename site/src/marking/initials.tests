import ../house/style { Kind }
import ../samples
import ../verdicts { on_sample, verdict }

test "an initial after an Ethiopian's name and a comma is one mistake under names" {
  (kind, name) = each(
    (Kind.thesis, "Tigist Bekele, W."),
    (Kind.thesis, "Wolde, T., B."),
    (Kind.book, "Tigist Bekele, W."),
  )

  found = on_sample(kind, "Tigist Bekele", name)
  expect found.tally == [0, 1, 0, 0] and found.quotes == [name]
  expect found.missed == [:name(:three_part)]
}

test "so it is in a citation" {
  found = verdict(samples.quoted(:thesis), "(Tigist Bekele, W., 2015, p. 63)")
  expect found.tally == [0, 1, 0, 0] and found.missed == [:name_in_text(:three_part)]
}

test "a letter that's nobody's initial is extra, and the second author's initial is theirs" {
  stray = on_sample(:thesis, "Bekele", "Bekele, Q.")
  expect stray.tally == [1, 0, 0, 0] and stray.quotes == ["Q."]

  theirs = on_sample(:book, " and Kamau, N.", ", N. Kamau")
  expect theirs.tally == [0, 1, 0, 1]
  expect theirs.missed == [:name(:family_last), :punctuate(:coauthor)]
}
