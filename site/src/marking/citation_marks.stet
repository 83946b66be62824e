// How a citation's punctuation departs from the rule of one joint at a time. Its brackets go round
// all of its fields, so one slip in them would otherwise spoil two joints.
import ../house/style { ending, write }
import ./alignment { Alignment }
import ./house_copy { has_house_joint }
import ./marks { plain }
import ./words { Span }

// What the student wrote, and what the house would have.
pub data Slip { wrote: Text, expected: Text }

// The slip in the brackets, if they open at the year or are both left off. Either is one mistake,
// and it's the author's.
pub fn bracket_slip(alignment: Alignment, moved: [Int]) -> Slip? {
  claim if late_bracket(alignment, moved) is not none { result is not none }
  claim every spans: List<Span> {
    if alignment.is_at(spans) and has_house_joint(alignment.typed, alignment.parts, spans, 0) {
      result is none
    }
  }

  if not alignment.is_in_text() { return none }
  (typed, parts) = (alignment.typed, alignment.parts)
  author = try alignment.settled(moved, 0)
  opening = if author.start == 0 { typed.words[0].gap } else { "" }
  if late_bracket(alignment, moved) is some(at) and alignment.spots[at] is some(year) {
    return Slip {
      wrote: "{opening}{typed.text(author.through(year.span))}",
      expected: write(parts[..at + 1]).trim_suffix(")"),
    }
  }

  if not lacks_brackets(alignment) { return none }
  Slip {
    wrote: "{opening}{typed.text(author)} …{typed.tail.trim_suffix(".")}",
    expected: "({parts[0].cited()} …)",
  }
}

// Whether a joint is let off altogether, or else what may stand there in place of the house's
// marks.
pub type Leeway = unmarked | also_right(List<Text>)

pub fn leeway_at(alignment: Alignment, moved: [Int], joint: Int) -> Leeway {
  if not alignment.is_in_text() { return :also_right([]) }

  // The author pays for both brackets. A full stop after them belongs to the student's sentence.
  if joint == alignment.parts.size {
    return if lacks_brackets(alignment) { :unmarked } else { :also_right([").", ") ."]) }
  }

  // The author pays for a late bracket too. It doesn't open the year, so that isn't right either.
  if late_bracket(alignment, moved) == joint { return :also_right([" (", ", ("]) }

  // A range that's taken with its "pp." needs no "p." as well.
  has_own_mark = alignment.spots.get(joint) is some(some(spot))
    and spot.choice == :lured(:page_range)
    and alignment.typed.words[spot.span.start].key == "pp"

  :also_right(if has_own_mark { [", "] } else { [] })
}

// The position of the year, if a citation's brackets open there and not at the author, as in
// "Kamau (2015, p. 63)".
pub fn late_bracket(alignment: Alignment, moved: [Int]) -> Int? {
  claim if result is some(at) {
    0 < at < alignment.parts.size
      and alignment.spots[at] is not none
      and alignment.settled(moved, 0) is not none
  }

  claim every spans: List<Span> {
    if alignment.is_at(spans) and has_house_joint(alignment.typed, alignment.parts, spans, 0) {
      result is none
    }
  }

  if not lacks_first_bracket(alignment) or alignment.settled(moved, 0) is none { return none }
  at = try alignment.parts.find_where(part => part.field == :year)
  if at == 0 { return none }
  (name, year) = (try alignment.settled(moved, at - 1), try alignment.settled(moved, at))
  typed = alignment.typed
  end = alignment.spots[alignment.parts.size - 1]?.span.end else year.end
  is_late = name.end == year.start
    and typed.words[year.start].gap is " (" | ", ("
    and typed.between(end, typed.words.size).contains(")")
  if is_late { at } else { none }
}

// Whether a citation has neither of its round brackets.
fn lacks_brackets(alignment: Alignment) -> Bool {
  claim every spans: List<Span> {
    if alignment.is_at(spans) and has_house_joint(alignment.typed, alignment.parts, spans, 0) {
      not result
    }
  }

  lacks_first_bracket(alignment) and not alignment.typed.tail.contains(ending(alignment.parts))
}

fn lacks_first_bracket(alignment: Alignment) -> Bool {
  author = alignment.parts.first() else return false
  start = alignment.spots[0]?.span.start else alignment.typed.words.size
  alignment.is_in_text()
    and not plain(alignment.typed.between(0, start)).contains(plain(author.opening()))
}
