// Puts a gap into words, and says why the right one is right.
import ../marking/corrections { Correction }
import ./filing { Filing, Gap }

pub fn describe(filing: Filing, gap: Gap) -> Text {
  headings = filing.others.map(work => work.heading())
  if gap == 0 { return "Before {headings[0]}" }
  if gap == headings.size { return "After {headings[gap - 1]}" }
  "Between {headings[gap - 1]} and {headings[gap]}"
}

pub fn reason(filing: Filing) -> Text {
  author = filing.own.author.name
  word = author.filed_under()
  by_name = "The slip says “{author.kind().label}”, so the reference starts “{author.in_reference()}” and is filed under “{word}”."
  if filing.others.any(work => filing.is_other_work(work)) {
    "{by_name} One author’s works go by year, earliest first, and this one is from {filing.own.year}."
  } else {
    by_name
  }
}

// This is none for the right gap.
pub fn correction_at(filing: Filing, gap: Gap) -> Correction? {
  mistake = try filing.mistake_at(gap)
  (heading, more) = match mistake {
    :under(word) => {
      (_, meaning) = filing.own.author.name.explained().first_where(part => part.0 == word)
        else panic("it's a word of the name")

      ("You filed it under the {meaning}, “{word}”", "")
    }
    :by_year => (Text("You filed it on the wrong side of the author’s other work"), "")
    :alphabetically => (
      Text("You filed it out of alphabetical order"),
      " Compare names word by word, ignoring capitals, accents and punctuation.",
    )
  }

  Correction {
    strand: mistake.strand(),
    heading,
    wrote: describe(filing, gap),
    expected: describe(filing, filing.right_gap()),
    advice: reason(filing) + more,
  }
}
