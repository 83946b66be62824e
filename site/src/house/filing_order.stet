// The house order for a list of references: by the first author's name, and then by year.
import text_search
import ./names { Name }
import ./style { Part }

// Two words without their capitals, accents or punctuation, which are compared one after the other.
pub type NameKey = (Text, Text)

// The name's words as a reference gives them.
fn name_key(name: Name) -> NameKey {
  rest = match name.kind() {
    :ethiopian => name.second
    :family_last => name.first.first_chars(1)
    :family_first => name.second.first_chars(1)
  }

  (text_search.fold(name.filed_under()), text_search.fold(rest))
}

// One word alone comes before any name that starts with it.
fn word_key(word: Str) -> NameKey { (text_search.fold(word), "") }

// The words of a name that it isn't filed under.
fn other_words(name: Name) -> List<Text> {
  claim 1 <= result.size <= 2
  claim every (word, _) in name.explained() { word == name.filed_under() or result.has(word) }

  other = if name.kind() == :family_last { name.first } else { name.second }
  if name.grandfather is some(grandfather) { [other, grandfather] } else { [other] }
}

// A word that a student might file a name under by mistake.
pub data Stray { word: Text, key: NameKey }

// A name with its keys worked out, since a list compares them many times.
pub type Author {
  pub readonly name: Name,
  pub readonly key: NameKey,
  pub readonly strays: List<Stray>,
}
  claim 1 <= @strays.size <= 2

pub fn Author.new(name: Name) -> Author {
  claim result.name == name and result.key.0 == text_search.fold(name.filed_under())
  claim result.strays.map(stray => stray.word) == other_words(name)

  strays = other_words(name).map(word => Stray { word, key: word_key(word) })
  Author { name, key: name_key(name), strays }
}

// A reference, with the first author and the year that it's filed by.
pub data Work { author: Author, year: Int, parts: List<Part> = [] }

pub fn Work.rank(self) -> (NameKey, Int) { (@author.key, @year) }

// Enough of the reference to pick it out of a list.
pub fn Work.heading(self) -> Text { "{@author.name.in_reference()} ({@year})" }
