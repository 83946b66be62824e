// A citation's page has two rivals, "60–84" and "71 of 240", and a student may copy just part of
// either.
import ../sources/traps { Trap }
import ./alignment { Alignment }
import ./words { Span, Word, is_number, keys_of }

// Whether the word is the "p." or "pp." before a number.
pub fn is_page_mark(word: Word, next: Word) -> Bool {
  word.key is "p" | "pp" and is_number(next.key)
}

// Finds either of the rival's numbers, with as much more of it as was copied.
pub fn find_page_rival(alignment: Alignment, trap: Trap, text: Str) -> Span? {
  claim if result is some(span) { span.fits(alignment.typed.words.size) }

  (words, keys, printed) = (alignment.typed.words, alignment.free_keys(), keys_of(text))
  start = try keys.find_where(key => is_number(key) and printed.has(key))
  var span = Span { start, end: start + 1 }
  while span.start > 0 and is_more(keys[span.start - 1], words[span.start].gap, printed) {
    span.start -= 1
  }

  while span.end < keys.size and is_more(keys[span.end], words[span.end].gap, printed) {
    span.end += 1
  }

  if trap == :page_range and span.start > 0 and keys[span.start - 1] == "pp" { span.start -= 1 }
  span
}

// Any number across a dash or a "to" is the other end of the range, even if it's miscopied.
fn is_more(key: Str, gap: Str, printed: [Text]) -> Bool {
  printed.has(key) or (is_number(key) and gap.trim().lower_ascii() is "-" | "–" | "—" | "to")
}
