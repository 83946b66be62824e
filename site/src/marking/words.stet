// Splits an answer into words, so that its facts can be looked for apart from its punctuation.
import text_search
import unicode
import ./eras { starts_era }

// `gap` is whatever was typed between the word before and this one. `key` is the word without
// capitals or accents, which aren't marked.
pub data Word { gap: Text, text: Text, key: Text }

// Whether the word comes after a mark that can end a field.
pub fn Word.follows_stop(self) -> Bool { @gap.bytes.any(c => ".,:;()".has(c)) }

pub data Typed { words: List<Word>, tail: Text }

// A run of words, which ends just before `end`.
pub data Span { start: Int, end: Int }

pub fn Span.has(self, at: Int) -> Bool { @start <= at < @end }

// The span from the first word of either to the last.
pub fn Span.through(self, other: Span) -> Span {
  Span { start: min(@start, other.start), end: max(@end, other.end) }
}

// Whether the span is one or more of `size` words.
pub spec fn Span.fits(self, size: Int) -> Bool { 0 <= @start < @end <= size }

// These words are part of a style and not of a fact, so a wrong one is a slip of punctuation.
pub const style_words: List<Text> = [
  "and", "in", "ed", "eds", "edn", "edition", "editor", "edited", "by", "p", "pp", "page", "pages",
  "pg", "pgs", "vol", "volume", "no", "number", "issue", "thesis", "dissertation", "unpublished",
]

pub fn split(answer: Str) -> Typed {
  claim never panics
  claim terminates

  var words = List<Word>(), gap = "", text = ""
  chars = with_single_spaces(answer).char_list()
  for at, c in chars {
    // The era is a word of its own even when it touches its year, as in "2007EC" or "2007ዓ.ም.".
    if not text.is_empty()
        and (not continues(text, c) or (is_year(text) and starts_era(chars[at..]))) {
      // The full stop after an initial belongs to the name, and not to what comes next.
      is_initial = c == '.' and is_one_letter(text)
      key = text_search.fold(text)
      if is_initial { text.push_char(c) }
      add_word(edit words, Word { gap: replace(edit gap, ""), text: replace(edit text, ""), key })
      if is_initial { continue }
    }

    if is_in_word(c) { text.push_char(c) } else { gap.push_char(c) }
  }

  if text.is_empty() { return Typed { words, tail: gap } }
  key = text_search.fold(text)
  add_word(edit words, Word { gap, text, key })
  Typed { words, tail: "" }
}

// The "to" in "60 to 84" is the gap between two pages, as a dash is.
fn add_word(edit words: List<Word>, take word: Word) {
  if words is [.., first, joiner]
      and joiner.key == "to"
      and is_page_sized(first.key)
      and is_page_sized(word.key)
      and (joiner.gap + word.gap).is_blank() {
    word.gap = joiner.gap + joiner.text + word.gap
    _ = words.pop()
  }

  words.push(word)
}

// Anything longer is a year.
fn is_page_sized(key: Str) -> Bool { is_number(key) and key.size < 4 }

// Pasted text can have line breaks, and characters that can't be seen.
fn with_single_spaces(answer: Str) -> Text {
  var visible = ""
  for c in answer.chars {
    if not unicode.is_default_ignorable(c) { visible.push_char(c) }
  }

  unicode.words(unicode.nfc(visible)).map(word => Text(word)).join(" ")
}

fn is_in_word(c: Char) -> Bool { unicode.is_letter(c) or c.is_digit() }

// "2nd" is one word, but "pp45" is two.
fn continues(text: Str, c: Char) -> Bool {
  unicode.is_letter(c) or (c.is_digit() and is_number(text))
}

fn is_year(text: Str) -> Bool { text.size == 4 and text.bytes.all(byte => byte.is_digit()) }

pub fn is_number(text: Str) -> Bool { text.get(0) is some(byte) and byte.is_digit() }

pub fn is_one_letter(text: Str) -> Bool { text.char_count() == 1 and not is_number(text) }

pub fn Typed.keys(self) -> List<Text> { @words.map(word => word.key) }

pub fn keys_of(text: Str) -> List<Text> { split(text).keys() }

// What was typed from the start of the span's first word to the end of its last.
pub fn Typed.text(self, span: Span) -> Text {
  var text = ""
  for at in span.start..span.end {
    if at > span.start { text.add(@words[at].gap) }
    text.add(@words[at].text)
  }

  text
}

// What was typed between the word before `from` and the word at `to`.
pub fn Typed.between(self, from: Int, to: Int) -> Text {
  var text = ""
  for word in @words[from..to] { text.add("{word.gap}{word.text}") }
  text + (if to < @words.size { @words[to].gap } else { @tail })
}

// Whether `keys` has the words of `run` together, anywhere in it.
pub spec fn has_run(keys: [Text], run: [Text]) -> Bool {
  not run.is_empty()
    and any start in 0..=(keys.size - run.size) { keys[start..start + run.size] == run }
}

pub fn find_run(keys: [Text], run: [Text]) -> Span? {
  claim (result is not none) == has_run(keys, run)
  claim if result is some(span) { span.fits(keys.size) and keys[span.start..span.end] == run }

  if run.is_empty() { return none }
  for start in 0..=(keys.size - run.size) {
    if keys[start..start + run.size] == run { return Span { start, end: start + run.size } }
  }

  none
}

pub fn find_runs(keys: [Text], run: [Text]) -> List<Span> {
  claim every span in result { span.fits(keys.size) }

  var found = List<Span>()
  if run.is_empty() { return found }
  for start in 0..=(keys.size - run.size) {
    if keys[start..start + run.size] == run { found.push(Span { start, end: start + run.size }) }
  }

  found
}

// How many letters have to be added, dropped or changed to turn one text into the other. Swapping
// two neighbours counts as one.
pub fn distance(one: Str, other: Str) -> Int {
  claim never panics

  (a, b) = (one.char_list(), other.char_list())
  var rows = [List.filled_by(b.size + 1, j => j)].list()
  for i in 1..=a.size {
    invariant every done in rows {
      done.size == b.size + 1 and done.all(slips => slips < i + b.size)
    }

    var row: List<Int> = [i]
    for j in 1..=b.size {
      invariant row.size == j and row.all(slips => slips <= i + b.size)

      change = if a[i - 1] == b[j - 1] { 0 } else { 1 }
      var least = min(rows[i - 1][j - 1] + change, min(rows[i - 1][j], row[j - 1]) + 1)
      if i > 1 and j > 1 and a[i - 1] == b[j - 2] and a[i - 2] == b[j - 1] {
        least = min(least, rows[i - 2][j - 2] + 1)
      }

      row.push(least)
    }

    rows.push(row)
  }

  rows[a.size][b.size]
}
