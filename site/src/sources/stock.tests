import ../marking/spellings { other_spellings }
import ../marking/words { find_run, keys_of }

fn published(subject: Subject) -> List<Text> {
  titles = subject.books.flat_map(book => [book.0, book.1]) + subject.papers
  others: List<Text> = [subject.series, subject.journal, "2nd", "3rd", "Dr", "Prof."]
  titles + others + publishers + places + printers + printing_towns
}

fn submitted(subject: Subject, degree: Degree) -> List<Text> {
  titles = subject.theses.flat_map(thesis => districts.map(district => "{thesis} in {district}"))
  others: List<Text> = [subject.department, degree.short, degree.earlier, "June"]
  titles + others + thesis_subtitles + universities
}

// If one were, an answer that left it out would get the credit for it all the same.
test "no entry, however it's spelled, is part of another that could be on the same source" {
  subject = subjects[each(0..subjects.size)]
  for texts in [
    published(subject),
    submitted(subject, subject.degree),
    submitted(subject, doctorate),
  ] {
    keys = texts.map(text => keys_of(text))
    for i, text in texts {
      for spelling in other_spellings(text) + [text] {
        run = keys_of(spelling)
        expect not run.is_empty()
        for j, other in keys { expect i == j or find_run(other, run) is none }
      }
    }
  }
}
