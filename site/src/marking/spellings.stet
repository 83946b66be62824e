// The other ways to write a fact or a distraction that still count as the same thing.
import ./words { Span, find_run, has_run, keys_of }

// These say the same thing, though not as the source prints it.
pub fn other_spellings(text: Str) -> List<Text> {
  match text {
    "2nd" => ["second", "2"]
    "3rd" => ["third", "3"]
    "MA" => degree_spellings(text, "M.A.", ["Master of Arts", "Master's", "Masters"])
    "MSc" => degree_spellings(text, "M.Sc.", ["Master of Science", "Master's", "Masters"])
    "PhD" => degree_spellings(text, "Ph.D.", ["Doctor of Philosophy"]) + ["Doctoral"]
    "BA" => degree_spellings(text, "B.A.", ["Bachelor of Arts"])
    "BSc" => degree_spellings(text, "B.Sc.", ["Bachelor of Science"])
    "MPhil" => degree_spellings(text, "M.Phil.", ["Master of Philosophy"])
    "Dr" => ["Doctor"]
    "Prof." => ["Professor"]
    "June" => ["Jun"]
    else => []
  }
}

// A title page prints the name and the letters side by side. Those come first, so that neither half
// is found alone.
fn degree_spellings(letters: Str, dotted: Str, names: [Text]) -> List<Text> {
  names.flat_map(name => [
    "{name} {letters}",
    "{letters} {name}",
    "{name} {dotted}",
    "{dotted} {name}",
    name,
  ]) + [Text(dotted)]
}

pub fn find_other_spelling(text: Str, keys: [Text]) -> Span? {
  claim (result is not none)
    == other_spellings(text).any(spelling => has_run(keys, keys_of(spelling)))
  claim if result is some(span) { span.fits(keys.size) }

  other_spellings(text).filter_map(spelling => find_run(keys, keys_of(spelling))).first()
}
