// The house order for a list of references: by the first author's name, and then by year.
import text_search
import ./names { Name }
import ./style { Part }

// Two words without their capitals, accents or punctuation, which are compared one after the other.
pub type NameKey = (Text, Text)

// The name's words as a reference gives them.
pub fn name_key(name: Name) -> NameKey {
  rest = match name.kind() {
    :ethiopian => name.second
    :family_last => name.first.first_chars(1)
    :family_first => name.second.first_chars(1)
  }

  (text_search.fold(name.filed_under()), text_search.fold(rest))
}

// One word alone comes before any name that starts with it.
pub fn word_key(word: Str) -> NameKey { (text_search.fold(word), "") }

// The words of a name that it isn't filed under.
pub fn other_words(name: Name) -> List<Text> {
  claim 1 <= result.size <= 2
  claim every (word, _) in name.explained() { word == name.filed_under() or result.has(word) }

  other = if name.kind() == :family_last { name.first } else { name.second }
  if name.grandfather is some(grandfather) { [other, grandfather] } else { [other] }
}

// A reference, with the first author and the year that it's filed by.
pub data Work { author: Name, year: Int, parts: List<Part> }

pub fn Work.rank(self) -> (NameKey, Int) { (name_key(@author), @year) }

// Enough of the reference to pick it out of a list.
pub fn Work.heading(self) -> Text { "{@author.cited()} ({@year})" }
