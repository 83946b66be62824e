// A search finds only the part of a wrong fact that's like something on the source, as "Ababa
// University" is like "Hawassa University". The words beside that part are the rest of it.
import ../house/style { Part, marks_at }
import ./alignment { Alignment }
import ./marks { plain }
import ./rooms { lacking_at }
import ./search { trimmed }
import ./words { Span, Typed, find_runs, keys_of, split }

// A gap where a fact could end, before the word at `at`.
data Edge { at: Int, has_stop: Bool, has_house_marks: Bool }

// The edges among the free words on one side of a fact, from its own outwards, and whether another
// field comes after the last.
data Side { edges: List<Edge>, meets_field: Bool }

// How far a fact is stretched on each side.
type Reach = nearest_joint | own_phrase | furthest_joint

// Gives each miscopy the words as far as the house's marks, so that a fact that's lacking beyond
// those doesn't take them.
pub fn stretch_miscopies_to_joints(edit alignment: Alignment) {
  for i in 0..alignment.parts.size {
    if alignment.spots[i]?.choice == :miscopied { stretch(edit alignment, i, :nearest_joint) }
  }
}

// Gives each miscopy the rest of the words on its own side of the next field. A distraction is a
// fact in itself, so it only takes the rest of its phrase.
pub fn give_rest_to_wrong_facts(edit alignment: Alignment) {
  for i in 0..alignment.parts.size {
    match alignment.spots[i]?.choice {
      some(:miscopied) => stretch(edit alignment, i, :furthest_joint)
      some(:lured(_)) => stretch(edit alignment, i, :own_phrase)
      else => {}
    }
  }
}

// Whether the free words would be part of a miscopy, other than as all that's added at one end and
// set off by a stop, as in "Wanza Boks, Adma".
pub fn is_in_miscopy(alignment: Alignment, span: Span) -> Bool {
  proved require span.fits(alignment.typed.words.size)

  if not lacking_at(alignment, span.start).is_empty() { return false }
  for i, placed in alignment.spots {
    spot = placed else continue
    if spot.choice != :miscopied { continue }
    whole = stretched(alignment, i, spot.span, :furthest_joint)
    if not whole.has(span.start) { continue }
    (added, edge) = if span.start < spot.span.start {
      (Span { start: whole.start, end: spot.span.start }, span.end)
    } else {
      (Span { start: spot.span.end, end: whole.end }, span.start)
    }

    return added != span or not has_stop(alignment.typed, edge)
  }

  false
}

fn stretch(edit alignment: Alignment, field: Int, reach: Reach) {
  proved require 0 <= field < alignment.parts.size

  span = alignment.spots[field]?.span else return
  alignment.move(field, stretched(alignment, field, span, reach))
}

// A name keeps to its own rules, and a style's word at either end is left to punctuation.
fn stretched(alignment: Alignment, field: Int, span: Span, reach: Reach) -> Span {
  proved require 0 <= field < alignment.parts.size and span.fits(alignment.typed.words.size)
  claim result.fits(alignment.typed.words.size)

  if alignment.parts[field].fact is :name(_) { return span }
  (before, after) = sides(alignment, field, span)
  (start, end) = (before.edge(reach)?.at else span.start, after.edge(reach)?.at else span.end)
  keys = alignment.free_keys()
  Span {
    start: trimmed(keys, Span { start, end: span.start })?.start else span.start,
    end: trimmed(keys, Span { start: span.end, end })?.end else span.end,
  }
}

fn Side.edge(self, reach: Reach) -> Edge? {
  claim if result is some(edge) { @edges.has(edge) }

  last = try @edges.last()
  phrase_end = @edges.first_where(edge => edge.has_stop) else last
  match reach {
    :nearest_joint => @edges.first_where(edge => edge.has_house_marks and edge != last)
    :own_phrase => phrase_end
    :furthest_joint if @meets_field =>
      @edges.last_where(edge => edge.has_house_marks) else phrase_end
    :furthest_joint => last
  }
}

fn sides(alignment: Alignment, field: Int, span: Span) -> (Side, Side) {
  proved require 0 <= field < alignment.parts.size and span.fits(alignment.typed.words.size)
  claim every edge in result.0.edges { 0 <= edge.at <= span.start }
  claim every edge in result.1.edges { span.end <= edge.at <= alignment.typed.words.size }

  (typed, is_free) = (alignment.typed, free_of_repeats(alignment, field))
  from = is_free[..span.start].find_last(false).map(at => at + 1) else 0
  to = is_free[span.end..].find(false).map(at => span.end + at) else is_free.size
  fields = alignment.spots.filter_map(spot => spot?.span)

  // A joint may have words, as ". In " has, and then the marks are those on the fact's side of
  // them.
  opening = split(joint_text(alignment.parts, field)).tail
  closing = split(joint_text(alignment.parts, field + 1)).between(0, 0)
  before = List.filled_by(span.start - from + 1, i => edge_at(typed, span.start - i, opening))
  after = List.filled_by(to - span.end + 1, i => edge_at(typed, span.end + i, closing))
  (
    Side { edges: before, meets_field: fields.any(other => other.end == from) },
    Side { edges: after, meets_field: fields.any(other => other.start == to) },
  )
}

fn joint_text(parts: [Part], joint: Int) -> Text {
  proved require 0 <= joint <= parts.size

  (close, open) = marks_at(parts, joint)
  close + open
}

// Another fact that's given again, as a phrase of its own, is no part of this one.
fn free_of_repeats(alignment: Alignment, field: Int) -> List<Bool> {
  proved require 0 <= field < alignment.parts.size
  claim result.size == alignment.typed.words.size

  (typed, keys) = (alignment.typed, alignment.free_keys())
  repeats = alignment.parts
    .filter(part => part != alignment.parts[field])
    .flat_map(part => find_runs(keys, keys_of(part.cited())))
    .filter(run => has_stop(typed, run.start) and has_stop(typed, run.end))

  List.filled_by(keys.size, at => not keys[at].is_empty() and not repeats.any(run => run.has(at)))
}

// Whether a phrase ends before the word at `at`.
fn has_stop(typed: Typed, at: Int) -> Bool { typed.words.get(at)?.follows_stop() else true }

fn edge_at(typed: Typed, at: Int, house_marks: Str) -> Edge {
  proved require 0 <= at <= typed.words.size
  claim result.at == at

  gap = plain(typed.between(at, at))

  // A lone letter keeps its full stop, which can end a field too.
  kept = if typed.words.get(at - 1)?.text.ends_with(".") else false { "." } else { "" }
  Edge {
    at,
    has_stop: has_stop(typed, at),
    has_house_marks: (kept + gap).contains(plain(house_marks)),
  }
}
