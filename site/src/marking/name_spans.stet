// Finds where a person's name starts and ends in an answer, however it's written. Most of the work
// is in lone letters, each of which may be an initial of this name, an initial of the next, or the
// start of a date or a degree.
import ../house/names { Name }
import ../sources/source { Source }
import ./alignment { Alignment }
import ./degrees { are_degree_letters }
import ./eras { are_era_letters }
import ./page_numbers { is_page_mark }
import ./rooms { lacking_at }
import ./search { is_from_nowhere }
import ./words { Span, Word, find_run, is_number, is_one_letter, keys_of, style_words }
import ./written_names {
  has_wrong_word, initials, is_other_name, meant_word, name_keys, respelled, titles,
}

pub fn find_name(alignment: Alignment, source: Source, name: Name) -> Span? {
  claim if result is some(span) { span.fits(alignment.typed.words.size) }

  start = try alignment.free_keys().find_where(key => meant_word(name, key) is not none)
  whole_name(alignment, source, name, Span { start, end: start + 1 })
}

// Stretches `core`, which has part of the name, over the rest of it.
pub fn whole_name(alignment: Alignment, source: Source, name: Name, core: Span) -> Span {
  proved require core.fits(alignment.typed.words.size)
  claim result.fits(alignment.typed.words.size)

  (words, is_free) = (alignment.typed.words, free_for_name(alignment, name))
  var span = with_wrong_word(alignment, source, name, core)
  while span.start > 0 and is_free[span.start - 1] and fits_before(name, words, span) {
    span.start -= 1
  }

  while span.end < words.size and is_free[span.end] and fits_after(name, words, span) {
    // Any name needs two words, so it only gives up an initial that would be its third.
    is_spare = span.end - span.start >= 2 and is_one_letter(words[span.end].key)
    if is_spare and is_next_persons(alignment, source, name, span.end) { return span }
    span.end += 1
  }

  if name.kind() != :ethiopian { return span }
  while span.end < words.size
      and is_free[span.end]
      and is_added_initial(alignment, source, name, span.end) {
    span.end += 1
  }

  span
}

// In the text, only a comma parts a name from what's next, so "p." could pass for an initial. So
// could the start of a wrong year.
fn free_for_name(alignment: Alignment, name: Name) -> List<Bool> {
  claim result.size == alignment.typed.words.size

  var is_free = alignment.free_words()
  if not alignment.is_in_text() { return is_free }
  words = alignment.typed.words
  lacks_year = alignment.unplaced().any(i => alignment.parts[i].field == :year)
  for at in 1..is_free.size {
    if is_page_mark(words[at - 1], words[at])
        or (lacks_year and starts_date(name, words[at - 1..], :in_yearless_citation)) {
      is_free[at - 1] = false
    }
  }

  is_free
}

// Takes in a word from nowhere that stands for one of an Ethiopian's names. It doesn't if the
// answer has that name as well, as in "Tigist Maria Bekele".
fn with_wrong_word(alignment: Alignment, source: Source, name: Name, core: Span) -> Span {
  proved require core.fits(alignment.typed.words.size)
  claim result.fits(alignment.typed.words.size)

  if core.end - core.start > 1 { return core }
  (words, keys) = (alignment.typed.words, alignment.free_keys())
  for (at, lost) in [(core.start - 1, name.first), (core.end, name.second)] {
    key = keys.get(at) else continue
    pair = core.through(Span { start: at, end: at + 1 })
    if has_wrong_word(name, words[pair.start], words[pair.start + 1])
        and find_run(keys, keys_of(lost)) is none
        and is_from_nowhere(source, key) {
      return pair
    }
  }

  core
}

// Whether the word before `span` could be more of the name.
fn fits_before(name: Name, words: [Word], span: Span) -> Bool {
  proved require span.fits(words.size) and span.start > 0

  fills_name(name, words[span.start..span.end], words[span.start - 1].key, words[span.start].gap)
}

// Whether the word after `span` could be more of the name.
fn fits_after(name: Name, words: [Word], span: Span) -> Bool {
  proved require span.fits(words.size) and span.end < words.size

  // In "Kamau, K." the initial is wrong, but it's still meant as part of this name.
  next = words[span.end]
  is_first_initial = span.end - span.start == 1
    and is_one_letter(next.key)
    and not parts_people(next.gap)
    and not starts_date(name, words[span.end..], :after_lone_word)

  is_first_initial or fills_name(name, words[span.start..span.end], next.key, next.gap)
}

// Whether `key`, which is across `gap` from `found`, is a word or an initial that the name lacks.
// This goes by the one name alone, so that `is_next_persons` can ask it of another.
fn fills_name(name: Name, found: [Word], key: Str, gap: Str) -> Bool {
  (written, keys) = (respelled(name, found), name_keys(name))
  if written.size >= keys.size { return false }
  unwritten = keys.filter(word => not written.has(word))
  if meant_word(name, key) is some(word) {
    // After two names and a bracket, a word that's only like the third is part of a wrong year.
    is_year = word != key and written.size == 2 and gap.has('(')
    return unwritten.has(word) and not is_year
  }

  // Within a name, a comma only comes before initials that start with the first name's, as in
  // "Bekele Wolde, T.". They may be run together too, as in "Wolde TB".
  letters = unwritten.map(word => word.first_chars(1))
  is_joined = runs_on(gap)
    or (gap.trim() == "," and not written.has(keys[0]) and letters.first() == key.first_chars(1))

  is_joined and (letters.has(key) or letters.join("") == key)
}

// An Ethiopian name has no initials, so one of its own that follows it is a mistake in that name,
// with or without a comma, unless the letter is the start of whatever comes next.
fn is_added_initial(alignment: Alignment, source: Source, name: Name, at: Int) -> Bool {
  proved require 0 <= at < alignment.typed.words.size

  words = alignment.typed.words
  word = words[at]
  if not are_initials(name, word.key)
      or is_next_persons(alignment, source, name, at)
      or is_earlier_degree(source, word.key) {
    return false
  }

  // It can only start something longer if a free word follows, with no mark between them.
  next = words.get(at + 1) else return true
  if not alignment.free_words()[at + 1] or next.gap.trim() != "" { return true }

  // After any mark but a comma, it goes with the words that follow it, as in ". A History".
  leads_phrase = not runs_on(word.gap) and word.gap.trim() != "," and not style_words.has(next.key)
  not leads_phrase
    and not spells_degree(source, name, word, next)
    and not starts_date(name, words[at..], :after_ethiopian_name)
}

// They may be run together, as in "TBW".
fn are_initials(name: Name, key: Str) -> Bool {
  initials(name).join("").contains(key) and not style_words.has(key) and not titles.has(key)
}

// Decides whose an initial is, when it could end this name. It's the next person's if it runs on
// into their name, and could be part of that too.
fn is_next_persons(alignment: Alignment, source: Source, name: Name, at: Int) -> Bool {
  proved require 0 <= at < alignment.typed.words.size

  words = alignment.typed.words
  next =
    at + 1 + (words[at + 1..].find_where(word => not is_one_letter(word.key)) else return false)
  if not words[at + 1..next + 1].all(word => runs_on(word.gap)) { return false }

  key = words[next].key
  if source.names().first_where(it => it != name and meant_word(it, key) is not none)
      is some(other) {
    return parts_people(words[at].gap) or fitting_words(other, words, next).has(at)
  }

  // A word from nowhere is a stranger's name, unless it could stand for some other fact.
  has_initial =
    words.get(next + 1) is some(word) and is_one_letter(word.key) and word.gap.trim() is "" | ","
  not has_initial
    and is_from_nowhere(source, key)
    and is_other_name(name, key)
    and lacking_at(alignment, next).first()?.fact is not some(:text(_))
}

// The words round the one at `at` that fit the name, whoever else might want them. Those after it
// are taken first, so a name that's whole without an earlier initial leaves it: "N. Kamau, N.".
fn fitting_words(name: Name, words: [Word], at: Int) -> Span {
  proved require 0 <= at < words.size

  var span = Span { start: at, end: at + 1 }
  while span.end < words.size and fits_after(name, words, span) { span.end += 1 }
  while span.start > 0 and fits_before(name, words, span) { span.start -= 1 }
  span
}

fn runs_on(gap: Str) -> Bool { gap.trim() is "" | "-" }

fn parts_people(gap: Str) -> Bool { gap.bytes.any(c => "&;/".has(c)) }

// Where a letter stands that might be an initial.
type Setting = after_lone_word | in_yearless_citation | after_ethiopian_name

// Whether the first of `words` is a letter that starts a date. The more reason there is to expect
// an initial in its setting, the more that takes.
fn starts_date(name: Name, words: [Word], setting: Setting) -> Bool {
  match (setting, words) {
    // Half a name is waiting for its initial, even a wrong one. So this takes a year's bracket, and
    // a letter that the name can't account for, as in "Bekele (n.d.)".
    (:after_lone_word, [word, ..]) =>
      word.gap.has('(') and words.first_items(2).any(it => is_stray_letter(name, it))

    // There's no bracket to go by, but the year has to be somewhere, so any such letter will do, as
    // in "c. 1999". So will "n.d.", whatever the name, unless it's written as two of its initials.
    (:in_yearless_citation, [word, next, ..]) => is_stray_letter(name, word)
      or (is_one_letter(word.key)
        and is_no_date(word, next)
        and not next.gap.has(',')
        and not (next.gap == " " and initials(name).has(next.key)))

    // The letter is one of the name's own initials, so it has to start a form of date that's known.
    (:after_ethiopian_name, [word, next, ..]) => (word.key == "c" and is_number(next.key))
      or (is_abbreviation(name, next)
        and (is_no_date(word, next) or are_era_letters(word.key + next.key)))

    else => false
  }
}

fn is_stray_letter(name: Name, word: Word) -> Bool {
  is_one_letter(word.key) and not initials(name).has(word.key)
}

// "n.d.", or "n.p.", which students also put for a year that they can't find.
fn is_no_date(word: Word, next: Word) -> Bool { word.key + next.key is "nd" | "np" }

// The candidate's earlier degree is printed after their name, so it counts however it's spaced.
fn spells_degree(source: Source, name: Name, word: Word, next: Word) -> Bool {
  pair = word.key + next.key
  is_earlier_degree(source, pair) or (is_abbreviation(name, next) and are_degree_letters(pair))
}

fn is_earlier_degree(source: Source, key: Str) -> Bool {
  source.items()
    .any(item => item.role == :decoy(:earlier_degree) and keys_of(item.fact.printed()).has(key))
}

// Whether `next` touches the letter before it, as the end of an abbreviation does. If it's the
// grandfather's initial, the two are likelier to be initials.
fn is_abbreviation(name: Name, next: Word) -> Bool {
  next.gap == "" and not initials(name)[2..].has(next.key)
}
