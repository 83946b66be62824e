// The other ways to write a fact or a distraction that still count as the same thing.
import ./degrees { degree_spellings, lone_masters, takes_masters }
import ./words { Span, find_run, has_run, keys_of }

// These say the same thing, though not as the source prints it.
pub fn other_spellings(text: Str) -> List<Text> {
  match text {
    "2nd" => ["second", "2"]
    "3rd" => ["third", "3"]
    "Dr" => ["Doctor"]
    "Prof." => ["Professor"]
    "June" => ["Jun"]
    else => degree_spellings(text)
  }
}

// Whether `keys` has the text in another spelling, or has a lone "Masters" for a master's degree.
pub spec fn has_other_spelling(text: Str, keys: [Text]) -> Bool {
  other_spellings(text).any(spelling => has_run(keys, keys_of(spelling)))
    or (takes_masters(text) and not lone_masters(keys).is_empty())
}

pub fn find_other_spelling(text: Str, keys: [Text]) -> Span? {
  claim (result is not none) == has_other_spelling(text, keys)
  claim if result is some(span) { span.fits(keys.size) }

  spelled = other_spellings(text).filter_map(spelling => find_run(keys, keys_of(spelling)))
  if spelled.is_empty() and takes_masters(text) {
    lone_masters(keys).first()
  } else {
    spelled.first()
  }
}

pub fn longest_spelling(text: Str, keys: [Text], part: Span) -> Span {
  proved require part.fits(keys.size)
  claim result.fits(keys.size)

  found = other_spellings(text).filter_map(spelling => find_run(keys, keys_of(spelling)))
  found.first_where(span => span.has(part.start)) else part
}
