// Recognises a person however a student has arranged the name, and says how that breaks the rule.
// Whom they chose and how they wrote the name are marked apart.
import text_search
import ../house/names { Name }
import ../house/style { Form }
import ./search { style_words }
import ./words { Span, Word, distance, is_number, is_one_letter }

pub table NameSlip | advice: Str {
  grandfather_kept | "The grandfather’s name is left out, and is never a surname."
  father_first     | "A father’s name isn’t a surname, so it never goes first."
  comma            | "A comma would make the first name look like a surname."
  shortened        | "An Ethiopian name is never cut down to initials."
  initial_added    | "No initial goes after an Ethiopian name."
  given_as_family  | "You treated the given name as the family name."
  family_not_first | "The family name has to come first."
  spelled_out      | "The given name is cut down to its initial."
  not_alone        | "A given name or an initial belongs in the reference, and not in the text."
  incomplete       | "Part of the name is missing or wrong."
}

fn keys(name: Name) -> List<Text> { name.explained().map(part => text_search.fold(part.0)) }

// Whether a word of the name is anywhere among `typed`, correctly spelled.
pub spec fn is_mentioned(name: Name, typed: [Text]) -> Bool {
  typed.has(text_search.fold(name.first))
    or typed.has(text_search.fold(name.second))
    or (name.grandfather is some(grandfather) and typed.has(text_search.fold(grandfather)))
}

pub fn find_mention(name: Name, typed: [Text]) -> Span? {
  claim (result is not none) == is_mentioned(name, typed)
  claim if result is some(span) { span.fits(typed.size) }

  wanted = keys(name)
  start = try typed.find_where(key => wanted.has(key))
  Span { start, end: start + 1 }
}

// The word of the name that `key` spells, or nearly spells. An exact spelling comes first, as for
// Haile Hailu, and a lone letter is an initial, however short the name.
pub fn meant_word(name: Name, key: Str) -> Text? {
  if keys(name).has(key) { return key }
  if key.char_count() <= 1 { return none }
  keys(name).first_where(word => distance(word, key) <= if word.size >= 8 { 2 } else { 1 })
}

// These stand beside a name and are no part of it. "ro" and "rt" end "W/ro" and "W/rt".
pub const titles: List<Text> = [
  "dr", "doctor", "prof", "professor", "mr", "mrs", "ms", "miss", "sir", "dame", "rev", "eng",
  "ato", "weizero", "weyzero", "woizero", "wro", "ro", "weizerit", "weyzerit", "woizerit", "wrt",
  "rt", "abba", "sheikh", "phd", "jr", "et",
]

// Whether two words are an Ethiopian's names with one of them right and in its own position, and
// some other name for the other, as "Tigist Kebede" is for "Tigist Bekele".
pub fn has_wrong_word(name: Name, one: Word, next: Word) -> Bool {
  name.kind() == :ethiopian
    and next.gap == " "
    and ((one.key == keys(name)[0] and is_other_name(name, next.key))
      or (next.key == keys(name)[1] and is_other_name(name, one.key)))
}

pub fn is_other_name(name: Name, key: Str) -> Bool {
  // The person's own initials may be run together, as in "Tigist BW".
  is_initials = key.char_count() == 2 and key.char_list().all(c => initials(name).has("{c}"))
  meant_word(name, key) is none
    and not (is_one_letter(key) or is_initials or is_number(key))
    and not (titles.has(key) or style_words.has(key))
}

pub fn initials(name: Name) -> List<Text> { keys(name).map(key => key.first_chars(1)) }

fn respelled(name: Name, words: [Word]) -> List<Text> {
  List.filled_by(words.size, at => {
    word = words[at]
    if at + 1 < words.size and has_wrong_word(name, word, words[at + 1]) { return keys(name)[0] }
    if at > 0 and has_wrong_word(name, words[at - 1], word) { return keys(name)[1] }
    meant_word(name, word.key) else word.key
  })
}

pub spec fn has_misspelling(name: Name, words: [Word]) -> Bool {
  (any word in words {
    meant_word(name, word.key) is some(meant) and meant != word.key
  }) or any at in 1..words.size { has_wrong_word(name, words[at - 1], words[at]) }
}

pub fn is_misspelled(name: Name, words: [Word]) -> Bool {
  claim result == has_misspelling(name, words)

  for at in 1..words.size {
    if has_wrong_word(name, words[at - 1], words[at]) { return true }
  }

  words.any(word => meant_word(name, word.key) is some(meant) and meant != word.key)
}

// Stretches `core`, which has part of the name, over the free words beside it that have the rest.
pub fn widen(name: Name, words: [Word], is_free: [Bool], core: Span) -> Span {
  proved require core.fits(words.size) and is_free.size == words.size
  claim result.fits(words.size)

  var span = core
  while span.start > 0 and is_free[span.start - 1] {
    if not belongs(name, words, span, words[span.start - 1].key, words[span.start].gap) { break }
    span.start -= 1
  }

  while span.end < words.size and is_free[span.end] {
    next = words[span.end]

    // In "Kamau, K." the initial is wrong, but it's still meant as part of this name.
    is_first_initial = span.end - span.start == 1
      and is_one_letter(next.key)
      and not parts_people(next.gap)
      and not opens_date(name, words[span.end..])
    if not is_first_initial and not belongs(name, words, span, next.key, next.gap) { break }
    span.end += 1
  }

  span
}

pub fn parts_people(gap: Str) -> Bool { gap.bytes.any(c => "&;/".has(c)) }

// Letters in brackets that aren't the name's initials stand for the year, as in "Bekele (n.d.)".
fn opens_date(name: Name, words: [Word]) -> Bool {
  words.first() is some(first)
    and first.gap.has('(')
    and words.first_items(2)
      .any(word => is_one_letter(word.key) and not initials(name).has(word.key))
}

// Where there's no bracket to go by, a letter that's no initial of the name may start a date, as in
// "c. 1999". So may "n.d." and "n.p.", whatever the name, unless they're two spaced initials of it.
pub fn starts_date(name: Name, word: Word, next: Word) -> Bool {
  is_spaced_initial = next.gap == " " and initials(name).has(next.key)
  (is_one_letter(word.key) and not initials(name).has(word.key))
    or (word.key == "n"
      and next.key is "d" | "p"
      and not next.gap.has(',')
      and not is_spaced_initial)
}

// Whether `key`, which is across `gap` from the words in `span`, is more of the name.
fn belongs(name: Name, words: [Word], span: Span, key: Str, gap: Str) -> Bool {
  written = respelled(name, words[span.start..span.end])
  if written.size >= keys(name).size { return false }
  unwritten = keys(name).filter(word => not written.has(word))
  if meant_word(name, key) is some(word) {
    // After two names and a bracket, a word that's only like the third is part of a wrong year.
    is_year = word != key and written.size == 2 and gap.has('(')
    return unwritten.has(word) and not is_year
  }

  // Initials that are set apart may be the next author's, unless they start with the first name's,
  // as in "Bekele Wolde, T.". They may be run together too, as in "Wolde TB".
  letters = unwritten.map(word => word.first_chars(1))
  is_joined = gap.trim() is "" | "-"
    or (gap.trim() == ","
      and not written.has(keys(name)[0])
      and letters.first() == key.first_chars(1))

  is_joined and (letters.has(key) or letters.join("") == key)
}

// Whether the words are the name as its stated kind has it. The comma after a family name and the
// full stop after an initial are left to punctuation.
pub spec fn follows_rule(name: Name, form: Form, words: [Word]) -> Bool {
  if form == :in_text and name.kind() != :ethiopian {
    family = if name.kind() == :family_last { name.second } else { name.first }
    return words is [only] and only.key == text_search.fold(family)
  }

  [start, end] = words else return false
  (first, second) = (text_search.fold(name.first), text_search.fold(name.second))
  match name.kind() {
    :ethiopian => start.key == first and end.key == second and not end.gap.contains(",")
    :family_last => start.key == second and end.key == first.first_chars(1)
    :family_first => start.key == first and end.key == second.first_chars(1)
  }
}

// Whether a family name that comes first lacks its comma, or an initial lacks its full stop.
pub fn lacks_family_marks(name: Name, words: [Word]) -> Bool {
  family = keys(name)[if name.kind() == :family_first { 0 } else { 1 }]
  (words is [start, next, ..] and meant_word(name, start.key) == family and next.gap != ", ")
    or words.any(word => is_one_letter(word.text))
}

pub fn slip(name: Name, words: [Word], form: Form = :full) -> NameSlip? {
  claim if follows_rule(name, form, words) { result is none }
  claim if result is none {
    follows_rule(name, form, words) or has_misspelling(name, words)
  }

  written = respelled(name, words)
  has_comma = words[1..].any(word => word.gap.contains(","))
  (first, second) = (keys(name)[0], keys(name)[1])
  (family, given) = if name.kind() == :family_last { (second, first) } else { (first, second) }
  match (name.kind(), form) {
    (:ethiopian, _) => ethiopian_slip(written, keys(name), has_comma)
    (_, :full) => family_slip(written, family, given, has_comma)
    (_, :in_text) => lone_family_slip(written, family)
  }
}

fn ethiopian_slip(written: [Text], keys: [Text], has_comma: Bool) -> NameSlip? {
  if written == keys[..2] {
    return if has_comma { :comma } else { none }
  }

  if written.size > 2 and not has_third(written, keys) { return :initial_added }
  if written.size > 2 or (keys.size > 2 and written.has(keys[2])) { return :grandfather_kept }
  if written[0] == keys[1] { return :father_first }
  if written.any(is_one_letter) { :shortened } else { :incomplete }
}

// Whether there's a grandfather's name, or his initial, which ends any that are run together.
fn has_third(written: [Text], keys: [Text]) -> Bool {
  third = keys.get(2) else return false
  written.any(
    word => word == third or (not keys.has(word) and word.ends_with(third.first_chars(1)))
  )
}

fn family_slip(written: [Text], family: Str, given: Str, has_comma: Bool) -> NameSlip? {
  [start, end] = written else return :incomplete
  if start == family {
    if end == given.first_chars(1) { return none }
    return if end == given { :spelled_out } else { :incomplete }
  }

  if start == given and (has_comma or is_one_letter(end)) {
    :given_as_family
  } else {
    :family_not_first
  }
}

fn lone_family_slip(written: [Text], family: Str) -> NameSlip? {
  if not written.has(family) { return :given_as_family }
  if written.size > 1 { :not_alone } else { none }
}
