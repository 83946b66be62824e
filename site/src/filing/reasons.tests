import ./lists { ruths_book, thesis }

test "a wrong gap's note shows the right gap, and says why" {
  notes = List.filled_by(6, gap => correction_at(thesis(), gap)).filter_map(note => note)
  expect notes.map(note => (note.heading, note.wrote)) == [
    ("You filed it out of alphabetical order", "Before Alemu, R. (2009)"),
    (
      "You filed it under the father’s name, “Bekele”",
      "Between Alemu, R. (2009) and Dawit Alemu (2011)",
    ),
    ("You filed it out of alphabetical order", "Between Dawit Alemu (2011) and Kovács, E. (2014)"),
    (
      "You filed it on the wrong side of the author’s other work",
      "Between Kovács, E. (2014) and Tigist Bekele (2004)",
    ),
    ("You filed it under the grandfather’s name, “Wolde”", "After Tigist Desta (2010)"),
  ]

  for note in notes {
    expect note.expected == "Between Tigist Bekele (2004) and Tigist Desta (2010)"
    expect note.advice.contains("is filed under “Tigist”") and note.advice.contains("is from 2015")
  }
}

test "the year is no part of the reason where the author has no other work" {
  expect reason(ruths_book(:family_last))
    == "The slip says “Family name last”, so the reference starts “Simon, R.” and is filed under “Simon”."
}
