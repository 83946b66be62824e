// An Ethiopian name has no initials, so one that follows it is a mistake in that name, unless the
// letter is the start of whatever comes next.
import ../house/names { Name }
import ../sources/source { Source }
import ./alignment { Alignment }
import ./degrees { are_degree_letters }
import ./eras { are_era_letters }
import ./rooms { lacking_at }
import ./search { is_from_nowhere }
import ./words { Span, is_number, is_one_letter, keys_of, style_words }
import ./written_names { initials, is_other_name, meant_word, parts_people, titles, widen }

// Ends the name after the last initial that's its own.
pub fn with_initials(
  alignment: Alignment,
  source: Source,
  name: Name,
  is_free: [Bool],
  written: Span,
) -> Span {
  proved require written.fits(alignment.typed.words.size)
  proved require is_free.size == alignment.typed.words.size
  claim result.fits(alignment.typed.words.size)

  var span = written
  if span.end - span.start > 2
      and is_one_letter(alignment.typed.words[span.end - 1].key)
      and is_next_persons(alignment, source, name, span.end - 1) {
    span.end -= 1
  }

  while span.end < is_free.size
      and is_free[span.end]
      and are_initials(name, alignment.typed.words[span.end].key)
      and not is_next_persons(alignment, source, name, span.end)
      and not starts_something(alignment, source, name, span.end) {
    span.end += 1
  }

  span
}

// They may be run together, as in "TBW".
fn are_initials(name: Name, key: Str) -> Bool {
  initials(name).join("").contains(key) and not style_words.has(key) and not titles.has(key)
}

// Whether the initial at `at` runs on into someone else's name, and could be part of it.
fn is_next_persons(alignment: Alignment, source: Source, name: Name, at: Int) -> Bool {
  proved require 0 <= at < alignment.typed.words.size

  words = alignment.typed.words
  next =
    at + 1 + (words[at + 1..].find_where(word => not is_one_letter(word.key)) else return false)
  if words[at + 1..next + 1].any(word => word.gap.trim() is not "" | "-") { return false }

  key = words[next].key
  if source.names().first_where(it => it != name and meant_word(it, key) is not none)
      is some(other) {
    if parts_people(words[at].gap) { return true }

    // It isn't theirs if their name is whole without it, as in "N. Kamau, N.".
    is_later = List.filled_by(words.size, i => i > next)
    rest = widen(other, words, is_later, Span { start: next, end: next + 1 })
    return widen(other, words, List.filled(words.size, true), rest).has(at)
  }

  // A word from nowhere is a stranger's name, unless it could stand for some other fact.
  has_initial =
    words.get(next + 1) is some(word) and is_one_letter(word.key) and word.gap.trim() is "" | ","
  not has_initial
    and is_from_nowhere(source, key)
    and is_other_name(name, key)
    and lacking_at(alignment, next).first()?.fact is not some(:text(_))
}

// Whether the letter at `at` is the start of a degree, a date or a wrong fact.
fn starts_something(alignment: Alignment, source: Source, name: Name, at: Int) -> Bool {
  proved require 0 <= at < alignment.typed.words.size

  word = alignment.typed.words[at]
  if is_earlier_degree(source, word.key) { return true }
  next = alignment.typed.words.get(at + 1) else return false
  if not alignment.free_words()[at + 1] or next.gap.trim() != "" { return false }

  pair = word.key + next.key
  is_abbreviation =
    next.gap == "" and (are_degree_letters(pair) or are_era_letters(pair) or pair is "nd" | "np")
  is_earlier_degree(source, pair)
    or (is_abbreviation and not initials(name)[2..].has(next.key))
    or (word.key == "c" and is_number(next.key))
    // After any mark but a comma, it goes with the words that run on from it, as in ". A History".
    or (word.gap.trim() is not "" | "," | "-" and not style_words.has(next.key))
}

fn is_earlier_degree(source: Source, key: Str) -> Bool {
  source.items()
    .any(item => item.role == :decoy(:earlier_degree) and keys_of(item.fact.printed()).has(key))
}
