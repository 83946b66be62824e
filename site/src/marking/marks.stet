// How the marks that were typed are compared with the house's.
import text_search

// Neither the shape of quotation marks nor the length of a dash is marked, since keyboards differ.
pub fn plain(text: Str) -> Text {
  text_search.fold(text.replace("“", "\"").replace("”", "\"").replace("–", "-").replace("—", "-"))
}

// These are as `plain` gives them. Asterisks and underscores are how people type italics.
pub const paired_marks: List<(Text, Text)> = [
  ("\"", "\""), ("'", "'"), ("«", "»"), ("(", ")"), ("[", "]"), ("*", "*"), ("_", "_"),
]

// Whether the text has `one` of a pair of marks without the `other`.
pub fn is_unpaired(text: Str, one: Str, other: Str) -> Bool {
  if one == other { text.count(one) % 2 == 1 } else { text.count(one) > text.count(other) }
}
