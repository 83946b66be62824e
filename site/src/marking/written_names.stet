// Recognises the words of a person's name, however a student has arranged or spelled them. Whom
// they chose is marked apart from how they wrote the name, which name_slips.stet judges.
import text_search
import ../house/names { Name }
import ./words { Span, Word, distance, is_number, is_one_letter, style_words }

pub fn name_keys(name: Name) -> List<Text> {
  name.explained().map(part => text_search.fold(part.0))
}

// Whether a word of the name is anywhere among `typed`, correctly spelled.
pub spec fn is_mentioned(name: Name, typed: [Text]) -> Bool {
  typed.has(text_search.fold(name.first))
    or typed.has(text_search.fold(name.second))
    or (name.grandfather is some(grandfather) and typed.has(text_search.fold(grandfather)))
}

pub fn find_mention(name: Name, typed: [Text]) -> Span? {
  claim (result is not none) == is_mentioned(name, typed)
  claim if result is some(span) { span.fits(typed.size) }

  wanted = name_keys(name)
  start = try typed.find_where(key => wanted.has(key))
  Span { start, end: start + 1 }
}

// The word of the name that `key` spells, or nearly spells. An exact spelling comes first, as for
// Haile Hailu, and a lone letter is an initial, however short the name.
pub fn meant_word(name: Name, key: Str) -> Text? {
  if name_keys(name).has(key) { return key }
  if key.char_count() <= 1 { return none }
  name_keys(name).first_where(word => distance(word, key) <= if word.size >= 8 { 2 } else { 1 })
}

// These stand beside a name and are no part of it. "ro" and "rt" end "W/ro" and "W/rt".
pub const titles: List<Text> = [
  "dr", "doctor", "prof", "professor", "mr", "mrs", "ms", "miss", "sir", "dame", "rev", "eng",
  "ato", "weizero", "weyzero", "woizero", "wro", "ro", "weizerit", "weyzerit", "woizerit", "wrt",
  "rt", "abba", "sheikh", "phd", "jr", "et",
]

// Whether two words are an Ethiopian's names with one of them right and in its own position, and
// some other name for the other, as "Tigist Kebede" is for "Tigist Bekele".
pub fn has_wrong_word(name: Name, one: Word, next: Word) -> Bool {
  name.kind() == :ethiopian
    and next.gap == " "
    and ((one.key == name_keys(name)[0] and is_other_name(name, next.key))
      or (next.key == name_keys(name)[1] and is_other_name(name, one.key)))
}

pub fn is_other_name(name: Name, key: Str) -> Bool {
  // The person's own initials may be run together, as in "Tigist BW".
  is_initials = key.char_count() == 2 and key.char_list().all(c => initials(name).has("{c}"))
  meant_word(name, key) is none
    and not (is_one_letter(key) or is_initials or is_number(key))
    and not (titles.has(key) or style_words.has(key))
}

pub fn initials(name: Name) -> List<Text> { name_keys(name).map(key => key.first_chars(1)) }

// The words' keys, with each misspelled or wrong word of the name put right.
pub fn respelled(name: Name, words: [Word]) -> List<Text> {
  List.filled_by(words.size, at => {
    word = words[at]
    if at + 1 < words.size and has_wrong_word(name, word, words[at + 1]) {
      return name_keys(name)[0]
    }

    if at > 0 and has_wrong_word(name, words[at - 1], word) { return name_keys(name)[1] }
    meant_word(name, word.key) else word.key
  })
}

pub spec fn has_misspelling(name: Name, words: [Word]) -> Bool {
  (any word in words {
    meant_word(name, word.key) is some(meant) and meant != word.key
  }) or any at in 1..words.size { has_wrong_word(name, words[at - 1], words[at]) }
}

pub fn is_misspelled(name: Name, words: [Word]) -> Bool {
  claim result == has_misspelling(name, words)

  for at in 1..words.size {
    if has_wrong_word(name, words[at - 1], words[at]) { return true }
  }

  words.any(word => meant_word(name, word.key) is some(meant) and meant != word.key)
}

// Stretches `core`, which has part of the name, over the free words beside it that have the rest.
pub fn widen(name: Name, words: [Word], is_free: [Bool], core: Span) -> Span {
  proved require core.fits(words.size) and is_free.size == words.size
  claim result.fits(words.size)

  var span = core
  while span.start > 0 and is_free[span.start - 1] {
    if not belongs(name, words, span, words[span.start - 1].key, words[span.start].gap) { break }
    span.start -= 1
  }

  while span.end < words.size and is_free[span.end] {
    next = words[span.end]

    // In "Kamau, K." the initial is wrong, but it's still meant as part of this name.
    is_first_initial = span.end - span.start == 1
      and is_one_letter(next.key)
      and not parts_people(next.gap)
      and not opens_date(name, words[span.end..])
    if not is_first_initial and not belongs(name, words, span, next.key, next.gap) { break }
    span.end += 1
  }

  span
}

pub fn parts_people(gap: Str) -> Bool { gap.bytes.any(c => "&;/".has(c)) }

// Letters in brackets that aren't the name's initials stand for the year, as in "Bekele (n.d.)".
fn opens_date(name: Name, words: [Word]) -> Bool {
  words.first() is some(first)
    and first.gap.has('(')
    and words.first_items(2)
      .any(word => is_one_letter(word.key) and not initials(name).has(word.key))
}

// Where there's no bracket to go by, a letter that's no initial of the name may start a date, as in
// "c. 1999". So may "n.d." and "n.p.", whatever the name, unless they're two spaced initials of it.
pub fn starts_date(name: Name, word: Word, next: Word) -> Bool {
  is_spaced_initial = next.gap == " " and initials(name).has(next.key)
  (is_one_letter(word.key) and not initials(name).has(word.key))
    or (word.key == "n"
      and next.key is "d" | "p"
      and not next.gap.has(',')
      and not is_spaced_initial)
}

// Whether `key`, which is across `gap` from the words in `span`, is more of the name.
fn belongs(name: Name, words: [Word], span: Span, key: Str, gap: Str) -> Bool {
  written = respelled(name, words[span.start..span.end])
  if written.size >= name_keys(name).size { return false }
  unwritten = name_keys(name).filter(word => not written.has(word))
  if meant_word(name, key) is some(word) {
    // After two names and a bracket, a word that's only like the third is part of a wrong year.
    is_year = word != key and written.size == 2 and gap.has('(')
    return unwritten.has(word) and not is_year
  }

  // Initials that are set apart may be the next author's, unless they start with the first name's,
  // as in "Bekele Wolde, T.". They may be run together too, as in "Wolde TB".
  letters = unwritten.map(word => word.first_chars(1))
  is_joined = gap.trim() is "" | "-"
    or (gap.trim() == ","
      and not written.has(name_keys(name)[0])
      and letters.first() == key.first_chars(1))

  is_joined and (letters.has(key) or letters.join("") == key)
}
