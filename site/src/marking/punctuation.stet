// Marks punctuation, a joint at a time. The joint between two fields is only marked when they're
// neighbours in the answer too, so a fact that's missing, moved or extra isn't punished twice.
import text_search
import ../house/style { Part, ending, marks_at, write }
import ./alignment { Alignment }
import ./house_copy { has_house_joint, is_copied }
import ./name_slips { lacks_family_marks }
import ./words { Span, keys_of, split }

// `wrong` quotes the field with the joints that are at fault, as typed and as it should be.
pub type Punctuation = right | wrong(wrote: Text, expected: Text) | unmarked

// How a family name's comma and its initial's full stop fared. `wrong` also says how the marks
// round the name did. A slip is `excused` if the name is out of order or its words are wrong
// already.
pub type FamilyMarks = right | wrong(around: Punctuation) | excused | untried

// Joint i comes before field i, and one more ends the reference. It should have the marks that
// `close` the field before, and then those that `open` the next. `before` and `after` are the words
// that were typed on each side of it, and `earlier` is all of the answer up to it.
data Joint {
  earlier: Text,
  before: Text,
  typed: Text,
  after: Text,
  close: Text,
  open: Text,
  also_right: List<Text>,
}

// These are as `plain` gives them. Asterisks and underscores are how people type italics.
const paired_marks: List<(Text, Text)> = [
  ("\"", "\""), ("'", "'"), ("«", "»"), ("(", ")"), ("[", "]"), ("*", "*"), ("_", "_"),
]

// A lone letter keeps its full stop, as an initial does, and that stop can end the field too.
fn Joint.is_right(self) -> Bool {
  house = plain(@close + @open)
  plain(@typed) == house
    or (@before.ends_with(".") and plain(".{@typed}") == house)
    or @also_right.has(plain(@typed))
}

// A spare closing mark belongs to the field before, whichever side of the full stop it's on. If it
// could be opening the next field instead, it only closes where another mark is waiting for it.
fn Joint.closes(self) -> Bool {
  rest = plain(@typed).strip_prefix(plain(@close)) else return false
  (touching, after_space) = rest.cut(' ')
  so_far = plain(@earlier + @close)
  not paired_marks.any(((opener, closer)) => {
    is_clear = after_space is not none and not plain(@open).contains(closer)
    touching.contains(closer) and (is_clear or is_unpaired(so_far, opener, closer))
  })
}

fn Joint.opens(self) -> Bool { plain(@typed).ends_with(plain(@open)) }

// Neither the shape of quotation marks nor the length of a dash is marked, since keyboards differ.
pub fn plain(text: Str) -> Text {
  text_search.fold(text.replace("“", "\"").replace("”", "\"").replace("–", "-").replace("—", "-"))
}

// Where a field is, if it's in its place. Where an unknown phrase such as "et al." ends is only a
// guess, so that doesn't count.
fn settled(alignment: Alignment, moved: [Int], field: Int) -> Span? {
  spot = try alignment.spots[field]
  if moved.has(field) or spot.choice == :unknown { none } else { spot.span }
}

// Whether a citation has neither of its round brackets. That's one mistake, and it's the author's.
fn lacks_brackets(alignment: Alignment) -> Bool {
  claim every spans: List<Span> {
    if alignment.is_at(spans) and has_house_joint(alignment.typed, alignment.parts, spans, 0) {
      not result
    }
  }

  lacks_first_bracket(alignment) and not alignment.typed.tail.contains(ending(alignment.parts))
}

fn lacks_first_bracket(alignment: Alignment) -> Bool {
  author = alignment.parts.first() else return false
  start = alignment.spots[0]?.span.start else alignment.typed.words.size
  alignment.is_in_text()
    and not plain(alignment.typed.between(0, start)).contains(plain(author.opening()))
}

// The position of the year, if a citation's brackets open there and not at the author, as in
// "Kamau (2015, p. 63)". That's one mistake, and it's the author's.
fn late_bracket(alignment: Alignment, moved: [Int]) -> Int? {
  claim if result is some(at) {
    0 < at < alignment.parts.size
      and alignment.spots[at] is not none
      and settled(alignment, moved, 0) is not none
  }

  claim every spans: List<Span> {
    if alignment.is_at(spans) and has_house_joint(alignment.typed, alignment.parts, spans, 0) {
      result is none
    }
  }

  if not lacks_first_bracket(alignment) or settled(alignment, moved, 0) is none { return none }
  at = try alignment.parts.find_where(part => part.field == :year)
  if at == 0 { return none }
  (name, year) = (try settled(alignment, moved, at - 1), try settled(alignment, moved, at))
  typed = alignment.typed
  end = alignment.spots[alignment.parts.size - 1]?.span.end else year.end
  is_late = name.end == year.start
    and typed.words[year.start].gap is " (" | ", ("
    and typed.between(end, typed.words.size).contains(")")
  if is_late { at } else { none }
}

fn joint(alignment: Alignment, moved: [Int], at: Int) -> Joint? {
  proved require 0 <= at <= alignment.parts.size
  claim if result is not none and at > 0 { settled(alignment, moved, at - 1) is not none }
  claim if result is not none and at < alignment.parts.size {
    settled(alignment, moved, at) is not none
  }

  claim every spans: List<Span> {
    if result is some(it)
        and alignment.is_at(spans)
        and has_house_joint(alignment.typed, alignment.parts, spans, at) {
      it.is_right()
    }
  }

  (parts, words) = (alignment.parts, alignment.typed.words)
  (is_first, is_last) = (at == 0, at == parts.size)
  from = if is_first { 0 } else { (try settled(alignment, moved, at - 1)).end }
  to = if is_last { words.size } else { (try settled(alignment, moved, at)).start }
  if from > to or alignment.free_words()[from..to].has(false) { return none }
  if is_last and lacks_brackets(alignment) { return none }

  (close, open) = marks_at(parts, at)
  (before, after) = (words.get(from - 1)?.text else "", words.get(to)?.text else "")
  earlier = if is_first { "" } else { alignment.typed.text(Span { start: 0, end: from }) }
  typed = alignment.typed.between(from, to)
  also_right = other_joints(alignment, moved, at) + with_own_marks(alignment, at, close + open)
  Joint { earlier, before, typed, after, close, open, also_right }
}

// What may stand at a joint in place of the house's marks.
fn other_joints(alignment: Alignment, moved: [Int], at: Int) -> List<Text> {
  // A full stop after a citation belongs to the student's sentence.
  if at == alignment.parts.size and alignment.is_in_text() { return [").", ") ."] }

  // The author pays for a late bracket. It doesn't open the year, so that isn't right either.
  if late_bracket(alignment, moved) == at { return [" (", ", ("] }

  // A range that's taken with its "pp." needs no "p." as well.
  some(some(spot)) = alignment.spots.get(at) else return []
  has_mark = alignment.typed.words[spot.span.start].key == "pp"
  if spot.choice == :lured(:page_range) and has_mark { [", "] } else { [] }
}

// A wrong fact's own marks aren't the joint's, as the last bracket of "Masters (BA)" isn't.
fn with_own_marks(alignment: Alignment, at: Int, house: Str) -> List<Text> {
  (earlier, later) = (wrong_text(alignment, at - 1), wrong_text(alignment, at))
  var ends: List<Text> = [""], starts: List<Text> = [""]
  if ends_in_other_word(alignment, at - 1) { ends += [".", "?", "!"] }
  for (opener, closer) in paired_marks {
    if is_unpaired(earlier, opener, closer) { ends.push(closer) }
    if is_unpaired(later, closer, opener) { starts.push(opener) }
  }

  ends.flat_map(end => starts.map(start => end + plain(house) + start))
}

// Then a miscopy may end in an abbreviation or a question.
fn ends_in_other_word(alignment: Alignment, field: Int) -> Bool {
  some(some(spot)) = alignment.spots.get(field) else return false
  :text(text) = alignment.parts[field].fact else return false
  spot.choice == :miscopied and keys_of(text).last() != alignment.typed.words[spot.span.end - 1].key
}

// What stands in a field, if it's a wrong fact and not a name.
fn wrong_text(alignment: Alignment, field: Int) -> Text {
  some(some(spot)) = alignment.spots.get(field) else return ""
  is_wrong = spot.choice != :right and alignment.parts[field].fact is :text(_)
  if is_wrong { plain(alignment.typed.text(spot.span)) } else { "" }
}

fn is_unpaired(text: Str, one: Str, other: Str) -> Bool {
  if one == other { text.count(one) % 2 == 1 } else { text.count(one) > text.count(other) }
}

// `has_house_words` is false if the field's words are wrong already, and then only the marks round
// them are looked at.
pub fn mark(alignment: Alignment, moved: [Int], field: Int, has_house_words: Bool) -> Punctuation {
  proved require 0 <= field < alignment.parts.size
  claim if moved.has(field) { result == :unmarked }

  // A bracket that's let off before the year is always charged to the author.
  claim if field == 0 and late_bracket(alignment, moved) is not none { result is :wrong(_, _) }
  claim every spans: List<Span> {
    if alignment.is_at(spans)
        and is_copied(alignment.typed, alignment.parts[field], spans[field])
        and has_house_joint(alignment.typed, alignment.parts, spans, field)
        and has_house_joint(alignment.typed, alignment.parts, spans, field + 1) {
      result is not :wrong(_, _)
    }
  }

  if moved.has(field) { return :unmarked }
  spot = alignment.spots[field] else return :unmarked
  parts = alignment.parts
  var wrote = alignment.typed.text(spot.span), expected = parts[field].cited()
  opening = if spot.span.start == 0 { alignment.typed.words[0].gap } else { "" }
  if field == 0
      and late_bracket(alignment, moved) is some(at)
      and alignment.spots[at] is some(year) {
    to_year = alignment.typed.text(spot.span.through(year.span))
    return :wrong("{opening}{to_year}", write(parts[..at + 1]).trim_suffix(")"))
  }

  if field == 0 and spot.choice != :unknown and lacks_brackets(alignment) {
    return :wrong("{opening}{wrote} …{alignment.typed.tail.trim_suffix(".")}", "({expected} …)")
  }

  var is_wrong = has_house_words and plain(wrote) != plain(expected)

  // A wrong joint is one mistake. It's the earlier field's if that isn't closed properly.
  (left, right) = (joint(alignment, moved, field), joint(alignment, moved, field + 1))
  if left is some(it) and not it.is_right() and (it.closes() or field == 0) {
    is_wrong = true
    wrote = "{it.before}{it.typed}{wrote}"
    expected = "{house_words(parts, field - 1).last() else ""}{it.close}{it.open}{expected}"
  }

  if right is some(it) and not it.is_right() and (not it.closes() or field == parts.size - 1) {
    is_wrong = true
    wrote.add("{it.typed}{it.after}")
    expected.add("{it.close}{it.open}{house_words(parts, field + 1).first() else ""}")
  }

  if is_wrong { return :wrong(wrote, expected) }
  if left is some(it) and it.opens() and right is not none { :right } else { :unmarked }
}

pub fn mark_family_name(
  alignment: Alignment,
  moved: [Int],
  field: Int,
  has_house_words: Bool,
) -> FamilyMarks {
  proved require 0 <= field < alignment.parts.size

  part = alignment.parts[field]
  :name(name) = part.fact else return :untried
  span = alignment.spots[field]?.span else return :untried
  if not part.has_initial() { return :untried }
  if plain(alignment.typed.text(span)) == plain(part.cited()) { return :right }
  if has_house_words and not moved.has(field) {
    return :wrong(mark(alignment, moved, field, false))
  }

  words = alignment.typed.words[span.start..span.end]
  if lacks_family_marks(name, words) { :excused } else { :untried }
}

// Whichever field is blamed for a wrong joint, one of them is. A late bracket is the author's.
pub proof fn wrong_joint_is_blamed(
  alignment: Alignment,
  moved: [Int],
  at: Int,
  has_house_words: (Bool, Bool),
) {
  require 0 <= at <= alignment.parts.size and alignment.parts.size > 0
  require joint(alignment, moved, at) is some(it) and not it.is_right()
  claim (at > 0 and mark(alignment, moved, at - 1, has_house_words.0) is :wrong(_, _))
    or (at < alignment.parts.size and mark(alignment, moved, at, has_house_words.1) is :wrong(_, _))
}

fn house_words(parts: [Part], field: Int) -> List<Text> {
  part = parts.get(field) else return []
  split(part.cited()).words.map(word => word.text)
}
