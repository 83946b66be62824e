// Marks punctuation, a joint at a time. The joint between two fields is only marked when they're
// neighbours in the answer too, so a fact that's missing, moved or extra isn't punished twice.
// The exceptions are a citation's, in citation_marks.stet, and a wrong fact's, in own_marks.stet.
import ../house/style { Part, marks_at }
import ./alignment { Alignment }
import ./citation_marks { bracket_slip, late_bracket, leeway_at }
import ./house_copy { has_house_joint, is_copied }
import ./marks { is_unpaired, paired_marks, plain }
import ./name_slips { lacks_family_marks }
import ./own_marks { with_own_marks }
import ./words { Span, split }

// `wrong` quotes the field with the joints that are at fault, as typed and as it should be.
pub type Punctuation = right | wrong(wrote: Text, expected: Text) | unmarked

// How a family name's comma and its initial's full stop fared. `wrong` also says how the marks
// round the name did. A slip is `excused` if the name is out of order or its words are wrong
// already.
pub type FamilyMarks = right | wrong(around: Punctuation) | excused | untried

// `has_house_words` is false if the field's words are wrong already, and then only the marks round
// them are looked at.
pub fn mark(alignment: Alignment, moved: [Int], field: Int, has_house_words: Bool) -> Punctuation {
  proved require 0 <= field < alignment.parts.size
  claim if moved.has(field) { result == :unmarked }

  // A bracket that's let off before the year is always charged to the author.
  claim if field == 0 and late_bracket(alignment, moved) is not none { result is :wrong(_, _) }
  claim every spans: List<Span> {
    if alignment.is_at(spans)
        and is_copied(alignment.typed, alignment.parts[field], spans[field])
        and has_house_joint(alignment.typed, alignment.parts, spans, field)
        and has_house_joint(alignment.typed, alignment.parts, spans, field + 1) {
      result is not :wrong(_, _)
    }
  }

  if moved.has(field) { return :unmarked }
  spot = alignment.spots[field] else return :unmarked
  if field == 0 and bracket_slip(alignment, moved) is some(slip) {
    return :wrong(slip.wrote, slip.expected)
  }

  parts = alignment.parts
  var wrote = alignment.typed.text(spot.span), expected = parts[field].cited()
  var is_wrong = has_house_words and plain(wrote) != plain(expected)

  // A wrong joint is one mistake. It's the earlier field's if that isn't closed properly.
  (left, right) = (joint(alignment, moved, field), joint(alignment, moved, field + 1))
  if left is some(it) and not it.is_right() and (it.closes() or field == 0) {
    is_wrong = true
    wrote = "{it.before}{it.typed}{wrote}"
    expected = "{house_words(parts, field - 1).last() else ""}{it.close}{it.open}{expected}"
  }

  if right is some(it) and not it.is_right() and (not it.closes() or field == parts.size - 1) {
    is_wrong = true
    wrote.add("{it.typed}{it.after}")
    expected.add("{it.close}{it.open}{house_words(parts, field + 1).first() else ""}")
  }

  if is_wrong { return :wrong(wrote, expected) }
  if left is some(it) and it.opens() and right is not none { :right } else { :unmarked }
}

// Whichever field is blamed for a wrong joint, one of them is. A late bracket is the author's.
pub proof fn wrong_joint_is_blamed(
  alignment: Alignment,
  moved: [Int],
  at: Int,
  has_house_words: (Bool, Bool),
) {
  require 0 <= at <= alignment.parts.size and alignment.parts.size > 0
  require joint(alignment, moved, at) is some(it) and not it.is_right()
  claim (at > 0 and mark(alignment, moved, at - 1, has_house_words.0) is :wrong(_, _))
    or (at < alignment.parts.size and mark(alignment, moved, at, has_house_words.1) is :wrong(_, _))
}

pub fn mark_family_name(
  alignment: Alignment,
  moved: [Int],
  field: Int,
  has_house_words: Bool,
) -> FamilyMarks {
  proved require 0 <= field < alignment.parts.size

  part = alignment.parts[field]
  :name(name) = part.fact else return :untried
  span = alignment.spots[field]?.span else return :untried
  if not part.has_initial() { return :untried }
  if plain(alignment.typed.text(span)) == plain(part.cited()) { return :right }
  if has_house_words and not moved.has(field) {
    return :wrong(mark(alignment, moved, field, false))
  }

  words = alignment.typed.words[span.start..span.end]
  if lacks_family_marks(name, words) { :excused } else { :untried }
}

// Joint i comes before field i, and one more ends the answer. It should have the marks that
// `close` the field before, and then those that `open` the next. `before` and `after` are the words
// that were typed on each side of it, and `earlier` is all of the answer up to it.
data Joint {
  earlier: Text,
  before: Text,
  typed: Text,
  after: Text,
  close: Text,
  open: Text,
  also_right: List<Text>,
}

fn joint(alignment: Alignment, moved: [Int], at: Int) -> Joint? {
  proved require 0 <= at <= alignment.parts.size
  claim if result is not none and at > 0 { alignment.settled(moved, at - 1) is not none }
  claim if result is not none and at < alignment.parts.size {
    alignment.settled(moved, at) is not none
  }

  claim every spans: List<Span> {
    if result is some(it)
        and alignment.is_at(spans)
        and has_house_joint(alignment.typed, alignment.parts, spans, at) {
      it.is_right()
    }
  }

  (parts, words) = (alignment.parts, alignment.typed.words)
  (is_first, is_last) = (at == 0, at == parts.size)
  from = if is_first { 0 } else { (try alignment.settled(moved, at - 1)).end }
  to = if is_last { words.size } else { (try alignment.settled(moved, at)).start }
  if from > to or alignment.free_words()[from..to].has(false) { return none }
  :also_right(allowed) = leeway_at(alignment, moved, at) else return none

  (close, open) = marks_at(parts, at)
  (before, after) = (words.get(from - 1)?.text else "", words.get(to)?.text else "")
  earlier = if is_first { "" } else { alignment.typed.text(Span { start: 0, end: from }) }
  typed = alignment.typed.between(from, to)
  also_right = allowed + with_own_marks(alignment, at, close + open)
  Joint { earlier, before, typed, after, close, open, also_right }
}

// A lone letter keeps its full stop, as an initial does, and that stop can end the field too.
fn Joint.is_right(self) -> Bool {
  house = plain(@close + @open)
  plain(@typed) == house
    or (@before.ends_with(".") and plain(".{@typed}") == house)
    or @also_right.has(plain(@typed))
}

// A spare closing mark belongs to the field before, whichever side of the full stop it's on. If it
// could be opening the next field instead, it only closes where another mark is waiting for it.
fn Joint.closes(self) -> Bool {
  rest = plain(@typed).strip_prefix(plain(@close)) else return false
  (touching, after_space) = rest.cut(' ')
  so_far = plain(@earlier + @close)
  not paired_marks.any(((opener, closer)) => {
    is_clear = after_space is not none and not plain(@open).contains(closer)
    touching.contains(closer) and (is_clear or is_unpaired(so_far, opener, closer))
  })
}

fn Joint.opens(self) -> Bool { plain(@typed).ends_with(plain(@open)) }

fn house_words(parts: [Part], field: Int) -> List<Text> {
  part = parts.get(field) else return []
  split(part.cited()).words.map(word => word.text)
}
