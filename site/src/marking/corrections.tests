import ../house/style { Kind }
import ../samples
import ./marking { mark }

fn listed(kind: Kind, answer: Str) -> List<Correction> {
  corrections(mark(samples.source(kind), answer))
}

test "each correction quotes what was written and what was wanted" {
  answer =
    "Dr Bekele, T. and Kamau, N. (2018). Salt Roads, Caravans and Credit. Wanza Books: Nairobi."
  expect listed(:book, answer).map(it => "{it.heading}|{it.wrote}|{it.expected}") == [
    "You took the reprint date for the year|2018|2015",
    "You left out the edition||2nd",
    "Leave out the honorific|Dr|",
    "The author’s name breaks its rule|Bekele, T.|Tigist Bekele",
    "You put the place out of order||",
    "Check the punctuation of the subtitle|Roads, Caravans and Credit|Roads: Caravans and Credit",
  ]
}

test "a fact that's out of place is told where to go" {
  moved = samples.thesis.replace(" (2015)", "") + " (2015)"
  expect listed(:thesis, moved).map(it => it.advice)
    == ["It goes between the author and the title."]

  last = samples.thesis.replace("Tigist Bekele ", "") + " Tigist Bekele"
  expect listed(:thesis, last).map(it => it.advice) == ["It comes first, before the year."]

  first = "Jimma University. " + samples.thesis.replace(", Jimma University", "")
  expect listed(:thesis, first).map(it => it.advice) == ["It comes last, after the degree."]
}

test "there's one correction for each mistake that's counted" (kind: Kind, from: u8) {
  marking = mark(samples.source(kind), samples.chapter.last_bytes(from))
  for strand in Strand.all {
    expect corrections(marking).count(it => it.strand == strand) == marking.mistakes_in(strand)
  }
}

test "what's offered as right is always part of the house reference" {
  answer = "Bekele, T., & N. Kamau 2018, Silver Talers; Red Sea Historical Quarterly 12/3: 41-59"
  found = listed(:article, answer)
  expect found.count(it => it.strand == :punctuation) == 6
  expect found.all(it => samples.article.contains(it.expected))
}

test "the advice on an added initial says whether it's the grandfather's" {
  (initial, slip) = each(
    ("T.", "No initial goes after an Ethiopian name."),
    ("W.", "The grandfather’s name is left out, and is never a surname."),
  )

  rule = "Write the person’s own name and then the father’s, both in full, with no comma. Leave out the grandfather’s."
  found = listed(:thesis, samples.thesis.replace("Bekele", "Bekele, {initial}"))
  expect found.map(it => it.advice) == ["The slip says “Ethiopian name”. {slip} {rule}"]
}
