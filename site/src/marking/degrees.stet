// Tells one degree from another. "Masters" or "Master's" is any master's degree if it's alone.
// With a degree's name or letters beside it, it's part of that degree and of no other.
import ./words { Span, find_runs }

// These are without their stops. A student may know more of them than any source prints.
pub const degree_letters: List<Text> = [
  "ba", "bsc", "bed", "llb", "ma", "msc", "ms", "mphil", "mba", "med", "meng", "mfa", "mpa", "mph",
  "mres", "msw", "llm", "md", "phd", "dphil",
]

pub fn is_masters(degree: Str) -> Bool { degree is "MA" | "MSc" }

// The ways to name a master's degree in full.
pub fn masters_names(field: Str) -> List<Text> {
  joined = ["of ", "in ", ""].flat_map(it => ["Masters {it}{field}", "Master's {it}{field}"])
  [Text("Master of {field}")] + joined
}

fn find_masters(keys: [Text]) -> List<Span> {
  claim every span in result { span.fits(keys.size) }

  find_runs(keys, ["master", "s"]) + find_runs(keys, ["masters"])
}

pub fn lone_masters(keys: [Text]) -> List<Span> {
  claim every span in result { span.fits(keys.size) }

  find_masters(keys)
    .filter(it => not ends_degree(keys[..it.start]) and not starts_degree(keys[it.end..]))
}

// Whether "Masters" is on one side of the gap before the word at `at`, and a degree on the other.
pub fn is_inside_degree(keys: [Text], at: Int) -> Bool {
  find_masters(keys).any(it => {
    (it.start == at and ends_degree(keys[..at])) or (it.end == at and starts_degree(keys[at..]))
  })
}

// Stretches a degree over the "Masters" beside it, unless that starts another degree.
pub fn with_masters(keys: [Text], degree: Span) -> Span {
  proved require degree.fits(keys.size)
  claim result.fits(keys.size)

  beside = find_masters(keys).first_where(it => {
    it.end == degree.start or (it.start == degree.end and not starts_degree(keys[it.end..]))
  })

  if beside is some(masters) { degree.through(masters) } else { degree }
}

// Whether a degree's letters are only the end of another's, as "B.A." is of "M.B.A.".
pub fn ends_other_letters(keys: [Text], degree: Span) -> Bool {
  proved require degree.fits(keys.size)

  degree.start > 0
    and not keys[degree.start - 1].is_empty()
    and degree_letters.has(keys[degree.start - 1..degree.end].join(""))
}

// Whether the words that follow "Masters" say which degree it is.
fn starts_degree(keys: [Text]) -> Bool {
  keys is ["of", ..]
    or (keys.strip_prefix(["in"]) else keys) is ["arts" | "science" | "philosophy", ..]
    or starts_name(keys)
    or [1, 2, 3].any(size => degree_letters.has(keys.first_items(size).join("")))
}

fn ends_degree(keys: [Text]) -> Bool {
  [3, 4].any(size => starts_name(keys.last_items(size)))
    or [1, 2, 3].any(size => degree_letters.has(keys.last_items(size).join("")))
}

fn starts_name(keys: [Text]) -> Bool { keys is ["bachelor" | "master" | "doctor", "of", ..] }
