// What it is for an answer to be the house's own, in terms of its words. Only claims and tests use
// this. A test joins it to the text, by showing that the answer as the house writes it splits so.
import ../house/style { Part, ending }
import ./marks { plain }
import ./name_slips { follows_rule }
import ./order { is_in_order }
import ./words { Span, Typed, find_run, keys_of, style_words }

// `spans` says where each part is.
pub spec fn is_house_copy(typed: Typed, parts: [Part], spans: [Span]) -> Bool {
  opaque

  spans.size == parts.size
    and (every i, span in spans {
      span.fits(typed.words.size) and is_copied(typed, parts[i], span)
    })
    and (every i, span in spans {
      every j in 0..i { spans[j].end <= span.start }
    })
    and (every i in 0..=parts.size { has_house_joint(typed, parts, spans, i) })
    and every at, word in typed.words {
      style_words.has(word.key) or spans.any(span => span.has(at))
    }
}

pub proof fn copy_is_in_order(typed: Typed, parts: [Part], spans: [Span], starts: [Int?]) {
  require is_house_copy(typed, parts, spans)
  require starts.size == spans.size and every i, span in spans { starts[i] == span.start }
  claim is_in_order(starts, [], 0, Int.min_value())
}

// The fact first appears at `span`, as the house cites it.
pub spec fn is_copied(typed: Typed, part: Part, span: Span) -> Bool {
  span.fits(typed.words.size)
    and find_run(typed.keys(), keys_of(part.cited())) == span
    and plain(typed.text(span)) == plain(part.cited())
    and if part.fact is :name(name) {
      follows_rule(name, part.form, typed.words[span.start..span.end])
    }
}

// Joint i comes before part i, and one more ends the reference.
pub spec fn has_house_joint(typed: Typed, parts: [Part], spans: [Span], i: Int) -> Bool {
  require spans.size == parts.size and 0 <= i <= parts.size

  from = if i == 0 { 0 } else { spans[i - 1].end }
  to = if i == parts.size { typed.words.size } else { spans[i].start }
  0 <= from <= to <= typed.words.size
    and plain(typed.between(from, to)) == plain(house_joint(parts, i))
}

// The marker has its own, `marks_at`, so that a slip in either one fails a proof.
fn house_joint(parts: [Part], i: Int) -> Text {
  require 0 <= i <= parts.size

  close = if i == 0 { "" } else { parts[i - 1].closing() }
  close + if i == parts.size { Text(ending(parts)) } else { parts[i].opening() }
}
