// Tells one degree from another. "Masters" or "Master's" is any master's degree if it's alone.
// With a degree's name or letters beside it, it's part of that degree and of no other.
import ./words { Span, find_runs }

type Level = bachelor | master | doctor

// The degrees that a source can print, each of which is a Bachelor, Master or Doctor of `subject`.
//
// `takes_masters` says whether a lone "Masters" is a spelling of it. It isn't for the MPhil, which
// is only printed as a doctoral candidate's earlier degree. "Masters thesis" for their thesis has
// the wrong degree, and is no sign that the student copied that distraction.
table Degree | letters: Str | dotted: Str | level: Level | subject: Str | takes_masters: Bool {
  ba         | "BA"         | "B.A."      | :bachelor    | "Arts"       | false
  bsc        | "BSc"        | "B.Sc."     | :bachelor    | "Science"    | false
  ma         | "MA"         | "M.A."      | :master      | "Arts"       | true
  msc        | "MSc"        | "M.Sc."     | :master      | "Science"    | true
  mphil      | "MPhil"      | "M.Phil."   | :master      | "Philosophy" | false
  phd        | "PhD"        | "Ph.D."     | :doctor      | "Philosophy" | false
}

// A student may know more degrees than any source prints. These are known by their letters alone.
const unprinted_letters: List<Text> = [
  "bed", "llb", "ms", "mba", "med", "meng", "mfa", "mpa", "mph", "mres", "msw", "llm", "md",
  "dphil",
]

// These are the keys of words, so they have no capitals or stops.
const letter_keys: List<Text> = Degree.all.map(it => it.letters.lower_ascii()) + unprinted_letters
const subject_keys: List<Text> = Degree.all.map(it => it.subject.lower_ascii())

pub fn are_degree_letters(key: Str) -> Bool { letter_keys.has(key) }

// Whether the text is the letters of a degree that a lone "Masters" stands for.
pub fn takes_masters(text: Str) -> Bool {
  Degree.all.any(degree => degree.takes_masters and degree.letters == text)
}

// The other ways to write a degree, if the text is one's letters. A title page prints the name and
// the letters side by side. Those come first, so that neither half is found alone.
pub fn degree_spellings(text: Str) -> List<Text> {
  degree = Degree.all.first_where(it => it.letters == text) else return []
  (letters, dotted) = (degree.letters, degree.dotted)
  var spellings = degree.names().flat_map(name => [
    "{name} {letters}",
    "{letters} {name}",
    "{name} {dotted}",
    "{dotted} {name}",
    name,
  ])

  spellings.push(dotted)
  if degree.level == :doctor { spellings.push("Doctoral") }
  spellings
}

// The ways to name it in full.
fn Degree.names(self) -> List<Text> {
  match @level {
    :bachelor => ["Bachelor of {@subject}"]
    :doctor => ["Doctor of {@subject}"]
    :master => ["Master of {@subject}"]
      + ["of ", "in ", ""].flat_map(it => ["Masters {it}{@subject}", "Master's {it}{@subject}"])
  }
}

fn find_masters(keys: [Text]) -> List<Span> {
  claim every span in result { span.fits(keys.size) }

  find_runs(keys, ["master", "s"]) + find_runs(keys, ["masters"])
}

pub fn lone_masters(keys: [Text]) -> List<Span> {
  claim every span in result { span.fits(keys.size) }

  find_masters(keys)
    .filter(it => not ends_degree(keys[..it.start]) and not starts_degree(keys[it.end..]))
}

// Whether "Masters" is on one side of the gap before the word at `at`, and a degree on the other.
pub fn is_inside_degree(keys: [Text], at: Int) -> Bool {
  find_masters(keys).any(it => {
    (it.start == at and ends_degree(keys[..at])) or (it.end == at and starts_degree(keys[at..]))
  })
}

// Stretches a degree over the "Masters" beside it, unless that starts another degree.
pub fn with_masters(keys: [Text], degree: Span) -> Span {
  proved require degree.fits(keys.size)
  claim result.fits(keys.size)

  beside = find_masters(keys).first_where(it => {
    it.end == degree.start or (it.start == degree.end and not starts_degree(keys[it.end..]))
  })

  if beside is some(masters) { degree.through(masters) } else { degree }
}

// Whether a degree's letters are only the end of another's, as "B.A." is of "M.B.A.".
pub fn ends_other_letters(keys: [Text], degree: Span) -> Bool {
  proved require degree.fits(keys.size)

  degree.start > 0
    and not keys[degree.start - 1].is_empty()
    and are_degree_letters(keys[degree.start - 1..degree.end].join(""))
}

// Whether the words that follow "Masters" say which degree it is.
fn starts_degree(keys: [Text]) -> Bool {
  keys is ["of", ..]
    or ((keys.strip_prefix(["in"]) else keys) is [key, ..] and subject_keys.has(key))
    or starts_name(keys)
    or [1, 2, 3].any(size => are_degree_letters(keys.first_items(size).join("")))
}

fn ends_degree(keys: [Text]) -> Bool {
  [3, 4].any(size => starts_name(keys.last_items(size)))
    or [1, 2, 3].any(size => are_degree_letters(keys.last_items(size).join("")))
}

fn starts_name(keys: [Text]) -> Bool {
  keys is [level, "of", ..] and Level.from_name(level) is not none
}
