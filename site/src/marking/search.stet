// The ways to look for one fact among the words of an answer that are still free.
import ../house/style { Fact }
import ../sources/source { Source }
import ./alignment { Alignment }
import ./degrees { is_inside_degree, takes_masters, with_masters }
import ./page_numbers { is_page_mark }
import ./rooms { is_cut_off, lone_rooms }
import ./spellings { find_other_spelling, longest_spelling, other_spellings }
import ./words {
  Span, Word, distance, find_run, is_number, is_one_letter, keys_of, split, style_words,
}

// Whether the word is neither a style's nor anywhere on the source, in any accepted spelling.
pub fn is_from_nowhere(source: Source, key: Str) -> Bool {
  not key.is_empty() and not style_words.has(key) and not source.lines().any(line => {
    fact = line.item?.fact.printed() else ""
    ([line.before, fact, line.after] + other_spellings(fact)).any(text => keys_of(text).has(key))
  })
}

// Finds the text as it's printed, or else in another spelling, or else miscopied. `keys` are those
// of the words, and are blank where a word isn't free.
pub fn find_copy(words: [Word], keys: [Text], text: Str) -> Span? {
  proved require keys.size == words.size
  claim if result is some(span) { span.fits(words.size) }

  if find_run(keys, keys_of(text)) is some(span) { return span }
  if find_other_spelling(text, keys) is some(span) { return span }
  find_miscopy(words, keys, text)
}

// Stretches a fact over a longer spelling that it's part of, as "MA" is of "Master of Arts (MA)".
pub fn with_longer_spelling(alignment: Alignment, field: Int, fact: Span, text: Str) -> Span {
  proved require 0 <= field < alignment.parts.size and fact.fits(alignment.typed.words.size)
  claim result.fits(alignment.typed.words.size)

  if other_spellings(text).is_empty() { return fact }

  var keys = alignment.free_keys()
  for at in fact.start..fact.end { keys[at] = alignment.typed.words[at].key }
  if fact.start > 0 and is_cut_off(alignment, fact.start, field - 1) { keys[fact.start - 1] = "" }

  whole = longest_spelling(text, keys, fact)
  if takes_masters(text) { with_masters(keys, whole) } else { whole }
}

// Finds the closest copy that has at most a quarter of its letters wrong. A number or a short word
// with one slip in it is another number or word, so those are left alone.
pub fn find_miscopy(words: [Word], keys: [Text], text: Str) -> Span? {
  proved require keys.size == words.size
  claim if result is some(span) { span.fits(words.size) }

  fact = split(text).words
  target = fact.map(word => word.key).join("")
  if is_number(text) or target.size < 5 { return none }

  var best: Span? = none, best_distance = target.size / 4 + 1
  for start in 0..keys.size {
    var written = ""
    for end in (start + 1)..=min(keys.size, start + fact.size + 1) {
      if keys[end - 1].is_empty() { break }
      written.add(keys[end - 1])
      if (written.size - target.size).abs() >= best_distance { continue }
      slips = distance(written, target)
      if slips < best_distance and is_all_one_fact(words[start..end], fact) {
        (best, best_distance) = (Span { start, end }, slips)
      }
    }
  }

  best
}

// Any letters make a copy that's been cut short look closer, even those of the next field. So a
// copy only runs past punctuation, as "Hist. Quarterly" does, if each phrase has part of the fact.
fn is_all_one_fact(words: [Word], fact: [Word]) -> Bool {
  var phrases = List<List<Text>>()
  for word in words {
    is_as_printed = fact.any(it => it.key == word.key and it.gap == word.gap)
    is_break = word.follows_stop() and word.gap.has(' ') and not is_as_printed
    if edit phrases.last() is some(phrase) and not is_break {
      phrase.push(word.key)
    } else {
      phrases.push([word.key])
    }
  }

  phrases.size == 1 or phrases.all(phrase => phrase.any(key => resembles(key, fact)))
}

fn resembles(key: Str, fact: [Word]) -> Bool {
  key.size >= 3
    and not style_words.has(key)
    and fact.any(word => word.key.starts_with(key.first_chars(3)) or distance(word.key, key) <= 1)
}

// One word can be like `fact` by chance, as "Adam" is like "Adama". Where just one fact is lacking,
// it's part of that wrong fact, unless it's all that's there and that's one of the `fields` that
// `fact` could stand for.
pub fn is_chance_likeness(
  alignment: Alignment,
  source: Source,
  span: Span,
  fact: Fact,
  fields: [Int],
) -> Bool {
  proved require span.fits(alignment.typed.words.size)

  if not is_one_like_word(alignment, source, span, fact) { return false }
  (field, room) = lone_rooms(alignment).first_where(it => it.1.has(span.start)) else return false
  if not fields.has(field) { return true }
  own = keys_of(alignment.parts[field].fact.printed()).filter(key => not style_words.has(key))
  for at, key in alignment.free_keys() {
    if room.has(at) and not span.has(at) and (own.has(key) or is_from_nowhere(source, key)) {
      return true
    }
  }

  false
}

pub fn is_one_like_word(alignment: Alignment, source: Source, span: Span, fact: Fact) -> Bool {
  proved require span.fits(alignment.typed.words.size)

  initials = keys_of(fact.printed()).map(key => key.first_chars(1))
  keys = alignment.free_keys()[span.start..span.end]
    .filter(key => not is_one_letter(key) or initials.has(key))
  keys is [likeness] and is_from_nowhere(source, likeness)
}

// Whether the words that are still free could all be part of the style.
pub fn has_only_style_words(alignment: Alignment) -> Bool {
  alignment.free_keys().all(key => key.is_empty() or style_words.has(key))
}

// The runs of free words that say something.
pub fn free_runs(alignment: Alignment) -> List<Span> {
  claim every span in result { span.fits(alignment.typed.words.size) }

  split_runs(alignment.free_keys(), _ => false)
}

// The same words, split wherever another field could start.
pub fn free_phrases(alignment: Alignment) -> List<Span> {
  claim every span in result { span.fits(alignment.typed.words.size) }

  keys = alignment.free_keys()
  split_runs(keys, at => starts_phrase(alignment, keys, at))
}

fn split_runs(keys: [Text], starts_run: fn(Int) -> Bool) -> List<Span> {
  claim every span in result { span.fits(keys.size) }

  var runs = List<Span>()
  for at, key in keys {
    if key.is_empty() { continue }
    if edit runs.last() is some(run) and run.end == at and not starts_run(at) {
      run.end += 1
    } else {
      runs.push(Span { start: at, end: at + 1 })
    }
  }

  runs.filter_map(run => trimmed(keys, run))
}

// Punctuation starts a phrase, unless it's inside a name or a degree. So does a citation's "p.".
fn starts_phrase(alignment: Alignment, keys: [Text], at: Int) -> Bool {
  words = alignment.typed.words
  word = words[at]
  is_initial = is_one_letter(word.key) and not word.gap.has('(')
  starts_page =
    alignment.is_in_text() and words.get(at + 1) is some(next) and is_page_mark(word, next)
  starts_page or (not is_initial and word.follows_stop() and not is_inside_degree(keys, at))
}

// The span without the style's words at its ends, if it has any others.
pub fn trimmed(keys: [Text], span: Span) -> Span? {
  proved require 0 <= span.start <= span.end <= keys.size
  claim if result is some(it) { span.start <= it.start < it.end <= span.end }

  run = keys[span.start..span.end]
  first = try run.find_where(key => not style_words.has(key))
  last = try run.find_last_where(key => not style_words.has(key))
  Span { start: span.start + first, end: span.start + last + 1 }
}
