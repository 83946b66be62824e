// Recognises the words of a person's name, however a student has arranged or spelled them. Whom
// they chose is marked apart from how they wrote the name, which name_slips.stet judges.
import text_search
import ../house/names { Name }
import ./words { Span, Word, distance, is_number, is_one_letter, style_words }

pub fn name_keys(name: Name) -> List<Text> {
  name.explained().map(part => text_search.fold(part.0))
}

// Whether a word of the name is anywhere among `typed`, correctly spelled.
pub spec fn is_mentioned(name: Name, typed: [Text]) -> Bool {
  typed.has(text_search.fold(name.first))
    or typed.has(text_search.fold(name.second))
    or (name.grandfather is some(grandfather) and typed.has(text_search.fold(grandfather)))
}

pub fn find_mention(name: Name, typed: [Text]) -> Span? {
  claim (result is not none) == is_mentioned(name, typed)
  claim if result is some(span) { span.fits(typed.size) }

  wanted = name_keys(name)
  start = try typed.find_where(key => wanted.has(key))
  Span { start, end: start + 1 }
}

// The word of the name that `key` spells, or nearly spells. An exact spelling comes first, as for
// Haile Hailu, and a lone letter is an initial, however short the name.
pub fn meant_word(name: Name, key: Str) -> Text? {
  if name_keys(name).has(key) { return key }
  if key.char_count() <= 1 { return none }
  name_keys(name).first_where(word => distance(word, key) <= if word.size >= 8 { 2 } else { 1 })
}

// These stand beside a name and are no part of it. "ro" and "rt" end "W/ro" and "W/rt".
pub const titles: List<Text> = [
  "dr", "doctor", "prof", "professor", "mr", "mrs", "ms", "miss", "sir", "dame", "rev", "eng",
  "ato", "weizero", "weyzero", "woizero", "wro", "ro", "weizerit", "weyzerit", "woizerit", "wrt",
  "rt", "abba", "sheikh", "phd", "jr", "et",
]

// Whether two words are an Ethiopian's names with one of them right and in its own position, and
// some other name for the other, as "Tigist Kebede" is for "Tigist Bekele".
pub fn has_wrong_word(name: Name, one: Word, next: Word) -> Bool {
  name.kind() == :ethiopian
    and next.gap == " "
    and ((one.key == name_keys(name)[0] and is_other_name(name, next.key))
      or (next.key == name_keys(name)[1] and is_other_name(name, one.key)))
}

pub fn is_other_name(name: Name, key: Str) -> Bool {
  // The person's own initials may be run together, as in "Tigist BW".
  is_initials = key.char_count() == 2 and key.char_list().all(c => initials(name).has("{c}"))
  meant_word(name, key) is none
    and not (is_one_letter(key) or is_initials or is_number(key))
    and not (titles.has(key) or style_words.has(key))
}

pub fn initials(name: Name) -> List<Text> { name_keys(name).map(key => key.first_chars(1)) }

// The words' keys, with each misspelled or wrong word of the name put right.
pub fn respelled(name: Name, words: [Word]) -> List<Text> {
  List.filled_by(words.size, at => {
    word = words[at]
    if at + 1 < words.size and has_wrong_word(name, word, words[at + 1]) {
      return name_keys(name)[0]
    }

    if at > 0 and has_wrong_word(name, words[at - 1], word) { return name_keys(name)[1] }
    meant_word(name, word.key) else word.key
  })
}

pub spec fn has_misspelling(name: Name, words: [Word]) -> Bool {
  (any word in words {
    meant_word(name, word.key) is some(meant) and meant != word.key
  }) or any at in 1..words.size { has_wrong_word(name, words[at - 1], words[at]) }
}

pub fn is_misspelled(name: Name, words: [Word]) -> Bool {
  claim result == has_misspelling(name, words)

  for at in 1..words.size {
    if has_wrong_word(name, words[at - 1], words[at]) { return true }
  }

  words.any(word => meant_word(name, word.key) is some(meant) and meant != word.key)
}
