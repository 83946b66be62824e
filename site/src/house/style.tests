// Writes a reference in which each fact is just its field's label.
fn pattern(kind: Kind) -> Text {
  write(kind.fields().map(field => Part { field, fact: :text(field.label) }))
}

test "each kind of source has its own pattern" {
  expect pattern(:book)
    == "Author and Second author (Year). Title: Subtitle. Edition edn. Place: Publisher."
  expect pattern(:chapter)
    == "Author (Year). “Chapter title”. In Editor (ed.), Book title, pp. Pages. Place: Publisher."
  expect pattern(:article)
    == "Author and Second author (Year). “Article title”. Journal, Volume(Issue), pp. Pages."
  expect pattern(:thesis) == "Author (Year). Title: Subtitle. Degree thesis, University."
}
