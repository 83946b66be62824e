// Marks an answer four ways, each apart from the others: facts, names, order and punctuation.
import ../house/style { Part }
import ../sources/skills { Strand }
import ../sources/source { Source }
import ../sources/traps { Trap }
import ./align { align }
import ./alignment { Alignment, Extra, Spot, is_given, is_written }
import ./house_copy { copy_is_in_order, is_house_copy }
import ./marks { plain }
import ./name_slips { NameSlip, follows_rule, slip }
import ./order {
  are_crossed, exchange_is_found, is_in_order, is_only_exchange, is_only_move, is_only_swap,
  misplaced, was_exchanged,
}
import ./punctuation { FamilyMarks }
import ./words { Span, Typed, split }
import ./written_names { has_misspelling, is_mentioned }

pub type Fault =
  | missing
  | miscopied
  | unknown
  | lured(Trap)
  | name(NameSlip)
  | misplaced
  | punctuation(wrote: Text, expected: Text)

pub table Fault.strand(self) -> Strand {
  :missing or :miscopied or :unknown or :lured(_) => :facts
  :name(_)                                        => :names
  :misplaced                                      => :order
  :punctuation(_, _)                              => :punctuation
}

// How one field fared. `marked` has the strands that could be judged for it.
pub data Row {
  part: Part,
  span: Span?,
  faults: List<Fault>,
  marked: List<Strand>,
  family_marks: FamilyMarks = :untried,
}

pub fn Row.fails(self, strand: Strand) -> Bool { @faults.any(fault => fault.strand() == strand) }

pub fn Row.passes(self, strand: Strand) -> Bool { @marked.has(strand) and not @fails(strand) }

pub data Marking { typed: Typed, rows: List<Row>, extras: List<Extra> }

pub fn Marking.mistakes_in(self, strand: Strand) -> Int {
  in_rows = @rows.count(row => row.fails(strand))
  if strand == :facts { in_rows + @extras.size } else { in_rows }
}

// One mistake can have words on both sides of something else, as a wrong year has of the month in
// "early June 1999". These are the runs of words that are its own.
pub fn Marking.own_runs(self, span: Span) -> List<Span> {
  others = @rows.filter_map(row => row.span) + @extras.map(extra => extra.span)
  inside = others.filter(other => span.start < other.start and other.end < span.end)
  var runs = List<Span>(), start = span.start
  for other in inside.sorted_by(it => it.start) {
    if start < other.start { runs.push(Span { start, end: other.start }) }
    start = max(start, other.end)
  }

  runs + [Span { start, end: span.end }]
}

pub fn Marking.is_marked_for(self, strand: Strand) -> Bool {
  @rows.any(row => row.marked.has(strand))
}

pub fn Marking.is_flawless(self) -> Bool {
  claim result == (@extras.is_empty() and every row in @rows { row.faults.is_empty() })

  Strand.all.all(strand => @mistakes_in(strand) == 0)
}

// Whether the row is a name that's misspelled, or else is faulted just if it breaks its rule.
spec fn is_judged_by_kind(row: Row, typed: Typed) -> Bool {
  :name(name) = row.part.fact else return false
  span = row.span else return false
  if not span.fits(typed.words.size) { return false }
  words = typed.words[span.start..span.end]
  has_misspelling(name, words) or row.fails(:names) == not follows_rule(name, row.part.form, words)
}

// Whether the row is a family name with an initial, and the answer has it just as the house writes
// it.
pub spec fn is_house_family_name(row: Row, typed: Typed) -> Bool {
  opaque

  span = row.span else return false
  row.part.has_initial()
    and span.fits(typed.words.size)
    and plain(typed.text(span)) == plain(row.part.cited())
}

// Whether the field is the wrong way round with one that isn't blamed for order.
spec fn crosses_unblamed(rows: [Row], field: Int) -> Bool {
  opaque

  starts = rows.map(row => row.span?.start)
  any other in 0..rows.size {
    are_crossed(starts, field, other) and not rows[other].fails(:order)
  }
}

pub fn mark(source: Source, answer: Str) -> Marking {
  // Any text can be marked. The one recursion goes a level deeper for each field, so eight at most.
  claim never panics except ["deep recursion"]
  claim terminates

  claim result.typed == split(answer) and result.rows.map(row => row.part) == source.parts()

  // The house's own reference or citation is flawless.
  claim every spans: List<Span> {
    if is_house_copy(split(answer), source.parts(), spans) { result.is_flawless() }
  }

  // A right fact is never called missing or wrong, wherever it is and however it's punctuated.
  claim every row in result.rows {
    if is_written(row.part, split(answer)) { row.passes(:facts) }
  }

  // Nor is a fact in another spelling that the house accepts, such as "M.A.".
  claim every row in result.rows {
    if row.part.fact is :text(_) and is_given(row.part, split(answer)) { row.passes(:facts) }
  }

  // Nor is a name in any other form, so long as one word of it is there. It's marked by the rule
  // for names, and it's only a mistake of fact if the answer misspells it.
  claim every row in result.rows {
    if row.part.fact is :name(name) and is_mentioned(name, split(answer).keys()) {
      not row.faults.has(:missing)
        and row.marked.has(:names)
        and (row.passes(:facts) or has_misspelling(name, split(answer).words))
    }
  }

  // A name that's rightly spelled costs a mistake under names just when it breaks its kind's rule.
  claim every row in result.rows {
    if row.marked.has(:names) { is_judged_by_kind(row, result.typed) }
  }

  // A family name's marks are right just when it's in the house form. A slip in them is only
  // charged to a family name, and is its row's one mistake of punctuation.
  claim every row in result.rows {
    (row.family_marks == :right) == is_house_family_name(row, result.typed)
  }

  claim every row in result.rows {
    if row.family_marks is :wrong(_) { row.part.has_initial() and row.fails(:punctuation) }
  }

  // An answer that lacks a fact is marked for it.
  claim every row in result.rows {
    if not is_given(row.part, split(answer)) { row.fails(:facts) }
  }

  claim if result.is_flawless() {
    every part in source.parts() { is_given(part, split(answer)) }
  }

  // A fact that's out of place isn't also called missing, or blamed for its punctuation.
  claim every row in result.rows {
    if row.fails(:order) { not row.faults.has(:missing) and not row.fails(:punctuation) }
  }

  // Facts in the house order cost nothing, and if moving one would mend the order, they cost one.
  spec starts = result.rows.map(row => row.span?.start)
  claim (result.mistakes_in(:order) == 0) == is_in_order(starts, [], 0, Int.min_value())
  claim every field: Int {
    if is_in_order(starts, [field], 0, Int.min_value()) { result.mistakes_in(:order) <= 1 }
  }

  // However many have moved, no fewer mistakes would explain the order.
  claim every moved: List<Int> {
    if is_in_order(starts, moved, 0, Int.min_value()) { result.mistakes_in(:order) <= moved.size }
  }

  // The one fact that moved is the one to be blamed.
  claim every mover: Int {
    if is_only_move(starts, mover) {
      every i, row in result.rows { row.fails(:order) == (i == mover) }
    }
  }

  // A fact is blamed only if it crosses one that isn't, and of two that cross, one is always
  // blamed.
  claim every i, row in result.rows { row.fails(:order) == crosses_unblamed(result.rows, i) }

  // Two facts that changed places around a third are the ones to be blamed, and no other is.
  claim every first: Int, middle: Int, last: Int {
    if is_only_swap(starts, first, middle, last) {
      every i, row in result.rows { row.fails(:order) == (i == first or i == last) }
    }
  }

  // Of two neighbours that changed places, neither counts as right, and every other fact does.
  claim every one: Int, other: Int {
    if is_only_exchange(starts, one, other) {
      every i, row in result.rows {
        row.passes(:order) == (row.span is not none and i != one and i != other)
      }
    }
  }

  alignment = align(source, split(answer))
  moved = misplaced(alignment.starts())
  rows = List.filled_by(alignment.parts.size, i => mark_field(alignment, moved, i))

  // The rows that fail for order are just those in `moved`, so its claims carry over to them.
  prove rows.map(row => row.span?.start) == alignment.starts()
  prove every i in 0..rows.size { rows[i].fails(:order) == moved.has(i) }
  prove if moved.size > 0 { rows[moved[0]].fails(:order) }
  proof blamed_are_crossed(rows, moved)
  proof blamed_are_few(rows, moved)

  prove every one: Int, other: Int {
    if is_only_exchange(alignment.starts(), one, other) {
      every i, row in rows {
        row.passes(:order) == (row.span is not none and i != one and i != other)
      }
    }
  } by {
    exchange_is_found(alignment.starts(), moved, one, other)
    prove alignment.spots[one] is not none and alignment.spots[other] is not none and one != other
    prove alignment.spots.count(it => it is not none) > 1
  }

  // In the house's answer each fact is found in its own place, so none has moved.
  prove every spans: List<Span> {
    if is_house_copy(alignment.typed, alignment.parts, spans) {
      alignment.extras.is_empty() and every row in rows { row.faults.is_empty() }
    }
  } by {
    prove alignment.is_at(spans)
    copy_is_in_order(alignment.typed, alignment.parts, spans, alignment.starts())
    prove moved.is_empty()
  }

  Marking { typed: alignment.typed, rows, extras: alignment.extras }
}

proof fn blamed_are_crossed(rows: [Row], moved: [Int]) {
  spec starts = rows.map(row => row.span?.start)

  require every i, row in rows { row.fails(:order) == moved.has(i) }
  require is_in_order(starts, moved, 0, Int.min_value())
  require every field in moved {
    any other in 0..starts.size { not moved.has(other) and are_crossed(starts, field, other) }
  }

  claim every i, row in rows { row.fails(:order) == crosses_unblamed(rows, i) }
}

proof fn blamed_are_few(rows: [Row], moved: [Int]) {
  require every i, row in rows { row.fails(:order) == moved.has(i) }
  claim rows.count(row => row.fails(:order)) <= moved.count(field => field < rows.size)

  if rows.size > 0 { blamed_are_few(rows[..rows.size - 1], moved) }
}

fn mark_field(alignment: Alignment, moved: [Int], field: Int) -> Row {
  proved require 0 <= field < alignment.parts.size
  claim result.part == alignment.parts[field]
  claim result.span?.start == alignment.spots[field]?.span.start
  claim every spans: List<Span> {
    if is_house_copy(alignment.typed, alignment.parts, spans)
        and alignment.is_at(spans)
        and not moved.has(field) {
      result.faults.is_empty()
    }
  }

  spec choice = alignment.spots[field]?.choice
  claim result.marked.has(:facts) and result.passes(:facts) == (choice == :right)
  claim result.faults.has(:missing) == (choice is none)

  claim result.marked.has(:names)
    == (result.part.fact is :name(_) and choice is some(:right | :miscopied))
  claim if result.marked.has(:names) { is_judged_by_kind(result, alignment.typed) }

  claim (result.family_marks == :right) == is_house_family_name(result, alignment.typed)
  claim if result.family_marks is :wrong(_) {
    result.part.has_initial() and result.fails(:punctuation)
  }

  claim result.fails(:order) == (moved.has(field) and alignment.spots[field] is not none)
  claim if alignment.spots.count(other => other is not none) > 1 {
    result.passes(:order)
      == (alignment.spots[field] is not none
        and not moved.has(field)
        and not was_exchanged(alignment.starts(), moved, field))
  }

  claim if result.fails(:order) {
    not result.faults.has(:missing) and not result.fails(:punctuation)
  }

  part = alignment.parts[field]
  spot = alignment.spots[field]
    else return Row { part, span: none, faults: [:missing], marked: [:facts] }

  var row = Row { part, span: spot.span, faults: [], marked: [] }
  row.note(:facts, fact_fault(spot))

  // The rule for a name only applies if it's the right person's.
  if part.fact is :name(name) and spot.choice is :right | :miscopied {
    words = alignment.typed.words[spot.span.start..spot.span.end]
    row.note(:names, slip(name, words, form: part.form).map(it => Fault.name(it)))
  }

  has_house_words = row.faults.is_empty()
  if moved.has(field) {
    row.note(:order, :misplaced)
  } else if alignment.spots.count(other => other is not none) > 1
      and not was_exchanged(alignment.starts(), moved, field) {
    row.note(:order, none)
  }

  match punctuation.mark(alignment, moved, field, has_house_words) {
    :right => row.note(:punctuation, none)
    :wrong(wrote, expected) => row.note(:punctuation, :punctuation(wrote, expected))
    :unmarked => {}
  }

  row.family_marks = punctuation.mark_family_name(alignment, moved, field, has_house_words)
  row
}

fn Row.note(edit self, strand: Strand, fault: Fault?) {
  @marked.push(strand)
  if fault is some(it) { @faults.push(it) }
}

fn fact_fault(spot: Spot) -> Fault? {
  match spot.choice {
    :right => none
    :miscopied => :miscopied
    :unknown => :unknown
    :lured(trap) => :lured(trap)
  }
}
