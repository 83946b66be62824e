// Everything that one invented source might print, before it's laid out.
import random { Rng }
import ../house/names { Name, NameCase }
import ./people { Crowd, most_people, pick, usual_case }
import ./stock { Degree, Subject }

pub data Details {
  author: Name,
  // This is the second author, or the editor of the book that a chapter is in.
  colleague: Name,
  // This is the series editor, the journal's editor or the advisor.
  overseer: Name,
  // These write a foreword, or the neighbouring chapters.
  bystanders: (Name, Name),
  honorific: Text,
  subject: Subject,
  book: (Text, Text),
  papers: List<Text>,
  thesis: (Text, Text),
  degree: Degree,
  university: Text,
  edition: Text,
  publisher: Text,
  place: Text,
  printer: Text,
  printing_town: Text,
  year: Int,
  earlier_year: Int,
  later_year: Int,
  volume: Int,
  issue: Int,
  // The first page of three papers in a row, and then of whatever follows them.
  page_starts: List<Int>,
}

// What the layouts count on: three papers and their pages, and numbers that are safe to add to.
pub spec fn Details.has_room(self) -> Bool {
  @papers.size == 3
    and @page_starts.size == 4
    and @page_starts.all(page => page > 0)
    and 0 < @year < 10_000
}

// Each paper is long enough to quote from.
pub spec fn are_spaced(starts: [Int]) -> Bool {
  starts.size == 4
    and every i in 1..4 { 0 < starts[i - 1] and starts[i - 1] + 14 <= starts[i] < 1000 }
}

pub fn draw(edit rng: Rng, author_case: NameCase) -> Details {
  claim never panics
  claim result.author.case == author_case and result.has_room()
  claim are_spaced(result.page_starts) and not result.subject.sentences.is_empty()

  var crowd = Crowd()
  subject = pick(edit rng, stock.subjects)
  year = rng.between(2003, 2021)
  Details {
    author: crowd.add(edit rng, author_case),
    colleague: anyone(edit rng, edit crowd),
    overseer: anyone(edit rng, edit crowd),
    bystanders: (anyone(edit rng, edit crowd), anyone(edit rng, edit crowd)),
    honorific: if rng.chance(0.7) { "Dr" } else { "Prof." },
    book: pick(edit rng, subject.books),
    papers: rng.sample(subject.papers, 3),
    thesis: (
      "{pick(edit rng, subject.theses)} in {pick(edit rng, stock.districts)}",
      pick(edit rng, stock.thesis_subtitles),
    ),
    degree: if rng.chance(0.25) { stock.doctorate } else { subject.degree },
    university: pick(edit rng, stock.universities),
    edition: if rng.chance(0.6) { "2nd" } else { "3rd" },
    publisher: pick(edit rng, stock.publishers),
    place: pick(edit rng, stock.places),
    printer: pick(edit rng, stock.printers),
    printing_town: pick(edit rng, stock.printing_towns),
    year,
    earlier_year: year - rng.between(2, 3),
    later_year: year + rng.between(2, 4),
    // The ranges of the volume, the issue and the pages don't meet, so a number has one meaning.
    volume: rng.between(11, 39),
    issue: rng.between(1, 4),
    page_starts: page_starts(edit rng),
    subject,
  }
}

fn anyone(edit rng: Rng, edit crowd: Crowd) -> Name {
  proved require crowd.size() < most_people
  claim never panics
  claim crowd.size() == old crowd.size() + 1

  case = usual_case(edit rng)
  crowd.add(edit rng, case)
}

fn page_starts(edit rng: Rng) -> List<Int> {
  claim never panics
  claim result.size == 4 and result.all(page => page > 0) and are_spaced(result)

  var starts = List<Int>(), page = rng.between(41, 160)
  for _ in 0..4 {
    starts.push(page)
    page += rng.between(14, 28)
  }

  starts
}

pub fn Details.pages(self, paper: Int) -> Text {
  "{@page_starts[paper]}–{@page_starts[paper + 1] - 1}"
}
