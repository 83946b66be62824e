// Marks punctuation, a joint at a time. The joint between two fields is only marked when they're
// neighbours in the answer too, so a fact that's missing, moved or extra isn't punished twice.
import text_search
import ../house/style { ending }
import ./alignment { Alignment }

// `wrong` quotes the field with the joints that are at fault, as typed and as it should be.
pub type Punctuation = right | wrong(wrote: Text, expected: Text) | unmarked

// Joint i comes before field i, and one more ends the reference. `before` and `after` are the words
// on each side of it.
data Joint { typed: Text, expected: Text, before: Text, after: Text, blamed: Int? }

// Neither the shape of quotation marks nor the length of a dash is marked, since keyboards differ.
fn plain(text: Str) -> Text {
  text_search.fold(text.replace("“", "\"").replace("”", "\"").replace("–", "-").replace("—", "-"))
}

fn joint(alignment: Alignment, moved: [Int], at: Int) -> Joint? {
  (parts, words) = (alignment.parts, alignment.typed.words)
  (is_first, is_last) = (at == 0, at == parts.size)
  if moved.has(at - 1) or moved.has(at) { return none }
  from = if is_first { 0 } else { (try alignment.spots[at - 1]).span.end }
  to = if is_last { words.size } else { (try alignment.spots[at]).span.start }
  if from > to or alignment.free_words()[from..to].has(false) { return none }

  close = if is_first { "" } else { parts[at - 1].field.close }
  open = if is_last { Text(ending) } else { parts[at].field.lead + parts[at].field.open }
  (typed, expected) = (alignment.typed.between(from, to), close + open)
  blamed = if plain(typed) == plain(expected) {
    none
  } else if is_last or not plain(typed).starts_with(plain(close)) {
    some(at - 1)
  } else {
    some(at)
  }

  before = words.get(from - 1)?.text else ""
  after = words.get(to)?.text else ""
  Joint { typed, expected, before, after, blamed }
}

// `has_house_words` is false if the field's words are wrong already, and then only the marks round
// them are looked at.
pub fn mark(alignment: Alignment, moved: [Int], field: Int, has_house_words: Bool) -> Punctuation {
  claim if moved.has(field) { result == :unmarked }

  if moved.has(field) { return :unmarked }
  spot = alignment.spots[field] else return :unmarked
  var wrote = alignment.typed.text(spot.span)
  var expected = if has_house_words { alignment.parts[field].fact.cited() } else { copy wrote }

  (left, right) = (joint(alignment, moved, field), joint(alignment, moved, field + 1))
  if left is some(it) and it.blamed == field {
    wrote = "{it.before}{it.typed}{wrote}"
    expected = "{it.before}{it.expected}{expected}"
  }

  if right is some(it) and it.blamed == field {
    wrote.add("{it.typed}{it.after}")
    expected.add("{it.expected}{it.after}")
  }

  if plain(wrote) != plain(expected) { return :wrong(wrote, expected) }
  if left is not none and right is not none { :right } else { :unmarked }
}
