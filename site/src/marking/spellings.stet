// The other ways to write a fact or a distraction that still count as the same thing.
import ./degrees { is_masters, lone_masters, masters_names }
import ./words { Span, find_run, has_run, keys_of }

// These say the same thing, though not as the source prints it.
pub fn other_spellings(text: Str) -> List<Text> {
  match text {
    "2nd" => ["second", "2"]
    "3rd" => ["third", "3"]
    "MA" => degree_spellings(text, "M.A.", masters_names("Arts"))
    "MSc" => degree_spellings(text, "M.Sc.", masters_names("Science"))
    "PhD" => degree_spellings(text, "Ph.D.", ["Doctor of Philosophy"]) + ["Doctoral"]
    "BA" => degree_spellings(text, "B.A.", ["Bachelor of Arts"])
    "BSc" => degree_spellings(text, "B.Sc.", ["Bachelor of Science"])
    "MPhil" => degree_spellings(text, "M.Phil.", masters_names("Philosophy"))
    "Dr" => ["Doctor"]
    "Prof." => ["Professor"]
    "June" => ["Jun"]
    else => []
  }
}

// A title page prints the name and the letters side by side. Those come first, so that neither half
// is found alone.
fn degree_spellings(letters: Str, dotted: Str, names: [Text]) -> List<Text> {
  names.flat_map(name => [
    "{name} {letters}",
    "{letters} {name}",
    "{name} {dotted}",
    "{dotted} {name}",
    name,
  ]) + [Text(dotted)]
}

// Whether `keys` has the text in another spelling, or has a lone "Masters" for a master's degree.
pub spec fn has_other_spelling(text: Str, keys: [Text]) -> Bool {
  other_spellings(text).any(spelling => has_run(keys, keys_of(spelling)))
    or (is_masters(text) and not lone_masters(keys).is_empty())
}

pub fn find_other_spelling(text: Str, keys: [Text]) -> Span? {
  claim (result is not none) == has_other_spelling(text, keys)
  claim if result is some(span) { span.fits(keys.size) }

  spelled = other_spellings(text).filter_map(spelling => find_run(keys, keys_of(spelling)))
  if spelled.is_empty() and is_masters(text) { lone_masters(keys).first() } else { spelled.first() }
}

pub fn longest_spelling(text: Str, keys: [Text], part: Span) -> Span {
  proved require part.fits(keys.size)
  claim result.fits(keys.size)

  found = other_spellings(text).filter_map(spelling => find_run(keys, keys_of(spelling)))
  found.first_where(span => span.has(part.start)) else part
}
