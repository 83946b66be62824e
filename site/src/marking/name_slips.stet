// Judges the words that were taken for a name by the rule for its kind, and says how they break it.
import text_search
import ../house/names { Name }
import ../house/style { Form }
import ./words { Word, is_one_letter }
import ./written_names { has_misspelling, meant_word, name_keys, respelled }

pub table NameSlip | advice: Str {
  grandfather_kept | "The grandfather’s name is left out, and is never a surname."
  father_first     | "A father’s name isn’t a surname, so it never goes first."
  comma            | "A comma would make the first name look like a surname."
  shortened        | "An Ethiopian name is never cut down to initials."
  initial_added    | "No initial goes after an Ethiopian name."
  given_as_family  | "You treated the given name as the family name."
  family_not_first | "The family name has to come first."
  spelled_out      | "The given name is cut down to its initial."
  not_alone        | "A given name or an initial belongs in the reference, and not in the text."
  incomplete       | "Part of the name is missing or wrong."
}

// Whether the words are the name as its stated kind has it. The comma after a family name and the
// full stop after an initial are left to punctuation.
pub spec fn follows_rule(name: Name, form: Form, words: [Word]) -> Bool {
  if form == :in_text and name.kind() != :ethiopian {
    family = if name.kind() == :family_last { name.second } else { name.first }
    return words is [only] and only.key == text_search.fold(family)
  }

  [start, end] = words else return false
  (first, second) = (text_search.fold(name.first), text_search.fold(name.second))
  match name.kind() {
    :ethiopian => start.key == first and end.key == second and not end.gap.contains(",")
    :family_last => start.key == second and end.key == first.first_chars(1)
    :family_first => start.key == first and end.key == second.first_chars(1)
  }
}

// Whether a family name that comes first lacks its comma, or an initial lacks its full stop.
pub fn lacks_family_marks(name: Name, words: [Word]) -> Bool {
  family = name_keys(name)[if name.kind() == :family_first { 0 } else { 1 }]
  (words is [start, next, ..] and meant_word(name, start.key) == family and next.gap != ", ")
    or words.any(word => is_one_letter(word.text))
}

pub fn slip(name: Name, words: [Word], form: Form = :full) -> NameSlip? {
  claim if follows_rule(name, form, words) { result is none }
  claim if result is none {
    follows_rule(name, form, words) or has_misspelling(name, words)
  }

  written = respelled(name, words)
  has_comma = words[1..].any(word => word.gap.contains(","))
  (first, second) = (name_keys(name)[0], name_keys(name)[1])
  (family, given) = if name.kind() == :family_last { (second, first) } else { (first, second) }
  match (name.kind(), form) {
    (:ethiopian, _) => ethiopian_slip(written, name_keys(name), has_comma)
    (_, :full) => family_slip(written, family, given, has_comma)
    (_, :in_text) => lone_family_slip(written, family)
  }
}

fn ethiopian_slip(written: [Text], keys: [Text], has_comma: Bool) -> NameSlip? {
  if written == keys[..2] {
    return if has_comma { :comma } else { none }
  }

  if written.size > 2 and not has_third(written, keys) { return :initial_added }
  if written.size > 2 or (keys.size > 2 and written.has(keys[2])) { return :grandfather_kept }
  if written[0] == keys[1] { return :father_first }
  if written.any(is_one_letter) { :shortened } else { :incomplete }
}

// Whether there's a grandfather's name, or his initial, which ends any that are run together.
fn has_third(written: [Text], keys: [Text]) -> Bool {
  third = keys.get(2) else return false
  written.any(
    word => word == third or (not keys.has(word) and word.ends_with(third.first_chars(1)))
  )
}

fn family_slip(written: [Text], family: Str, given: Str, has_comma: Bool) -> NameSlip? {
  [start, end] = written else return :incomplete
  if start == family {
    if end == given.first_chars(1) { return none }
    return if end == given { :spelled_out } else { :incomplete }
  }

  if start == given and (has_comma or is_one_letter(end)) {
    :given_as_family
  } else {
    :family_not_first
  }
}

fn lone_family_slip(written: [Text], family: Str) -> NameSlip? {
  if not written.has(family) { return :given_as_family }
  if written.size > 1 { :not_alone } else { none }
}
