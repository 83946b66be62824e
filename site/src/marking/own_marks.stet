// A wrong fact may have marks of its own at its ends, as "Masters (BA)" has. They're typed in the
// joint, but they're part of the mistake of fact, and cost nothing more.
import ./alignment { Alignment }
import ./marks { is_unpaired, paired_marks, plain }
import ./words { keys_of }

// The `house` marks for a joint, with each choice of those that the facts beside it may own.
pub fn with_own_marks(alignment: Alignment, at: Int, house: Str) -> List<Text> {
  (earlier, later) = (wrong_text(alignment, at - 1), wrong_text(alignment, at))
  var ends: List<Text> = [""], starts: List<Text> = [""]
  if ends_in_other_word(alignment, at - 1) { ends += [".", "?", "!"] }
  for (opener, closer) in paired_marks {
    if is_unpaired(earlier, opener, closer) { ends.push(closer) }
    if is_unpaired(later, closer, opener) { starts.push(opener) }
  }

  ends.flat_map(end => starts.map(start => end + plain(house) + start))
}

// Then a miscopy may end in an abbreviation or a question.
fn ends_in_other_word(alignment: Alignment, field: Int) -> Bool {
  some(some(spot)) = alignment.spots.get(field) else return false
  :text(text) = alignment.parts[field].fact else return false
  spot.choice == :miscopied and keys_of(text).last() != alignment.typed.words[spot.span.end - 1].key
}

// What stands in a field, if it's a wrong fact and not a name.
fn wrong_text(alignment: Alignment, field: Int) -> Text {
  some(some(spot)) = alignment.spots.get(field) else return ""
  is_wrong = spot.choice != :right and alignment.parts[field].fact is :text(_)
  if is_wrong { plain(alignment.typed.text(spot.span)) } else { "" }
}
