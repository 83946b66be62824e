// The distractions that a source prints beside the facts that its reference needs.
import json { Json }
import ../house/style { Field, Kind }

pub table Trap       | label: Str                | lesson: Str {
  reprint_year       | "reprint date"            | "A reprint is the same text printed again. Cite the year when this edition came out."
  first_edition_year | "first edition’s date"    | "A new edition is a different text. Cite the year of the edition in your hands."
  series_editor      | "series editor"           | "A series editor looks after the whole series, and neither wrote nor edited this book."
  series_title       | "series title"            | "The series holds many books. Cite this book’s own title."
  foreword_writer    | "foreword’s writer"       | "Writing the foreword doesn’t make someone an author of the book."
  printer            | "printer"                 | "The printer only made the copies. Cite the publisher."
  printing_town      | "printer’s town"          | "Cite the publisher’s city, and not the place where the copies were printed."
  conference_year    | "conference date"         | "Papers are often published long after their conference. Cite the year of publication."
  other_chapter      | "neighbouring chapter"    | "Take the author, title and pages from the chapter that’s marked."
  received_year      | "submission date"         | "Cite the year of the issue, and not the year when the journal received the article."
  download_year      | "download date"           | "The day that someone downloaded a copy says nothing about when it was published."
  journal_editor     | "journal’s editor"        | "The editor runs the journal, and didn’t write this article."
  journal_publisher  | "journal’s publisher"     | "An article’s reference names the journal, and leaves out whoever publishes it."
  advisor            | "advisor"                 | "An advisor guides a thesis, and the candidate is its only author."
  ethiopian_year     | "Ethiopian calendar year" | "A year marked E.C. is in the Ethiopian calendar. The house style uses the Gregorian year."
  deposit_year       | "library’s stamp"         | "The stamp says when the library got its copy. Cite the year on the title page."
  department         | "department"              | "Name the university that awards the degree, and leave out the department."
  earlier_degree     | "earlier degree"          | "That’s a degree that the candidate already held. Cite the one that this thesis is for."
  honorific          | "honorific"               | "Titles such as Dr and Prof. are no part of a name, so leave them out."
  month              | "month"                   | "The house style dates a work by its year alone, even where the title page gives a month."
  pdf_counter        | "PDF reader’s counter"    | "A PDF reader counts the cover and all that follows it. Cite the number that’s printed on the page."
  page_range         | "page range"              | "The range belongs in the reference. In the text, give just the page that the sentence is on."
  book_editor        | "book’s editor"           | "The editor put the book together. Cite the person who wrote the chapter."
}

pub Trap is Json

// The fields that a student might put this in, with the likeliest first.
pub fn Trap.rivals(self) -> List<Field> {
  match self {
    :reprint_year | :first_edition_year | :conference_year => [:year]
    :received_year | :download_year | :ethiopian_year | :deposit_year => [:year]
    :series_editor => [:editor, :author, :coauthor]
    :foreword_writer | :journal_editor | :advisor => [:author, :coauthor]
    :series_title => [:book_title, :title, :subtitle]
    :printer => [:publisher]
    :printing_town => [:place]
    :other_chapter => [:author, :chapter_title, :pages]
    :journal_publisher => [:journal]
    :department => [:university]
    :earlier_degree => [:degree]
    :honorific | :month => []
    :pdf_counter | :page_range => [:page]
    :book_editor => [:author]
  }
}

// Only a citation has these. A reference needs the last two.
pub const text_traps: List<Trap> = [:pdf_counter, :page_range, :book_editor]

// Whether it's a reference's distraction from an author or the year, which a citation has too.
pub fn Trap.is_shared(self) -> Bool {
  if text_traps.has(self) { return false }
  self is :honorific | :month or @rivals().any(field => field is :author | :year)
}

// Each of these takes a draw from a saved round's seed, in this order. So add a new one at the end,
// or the source on a student's desk will change.
pub fn traps_in(kind: Kind) -> List<Trap> {
  match kind {
    :book => [
      :reprint_year, :first_edition_year, :series_editor, :series_title, :foreword_writer,
      :printer, :printing_town, :honorific,
    ]
    :chapter => [
      :reprint_year, :conference_year, :series_editor, :series_title, :printer, :other_chapter,
    ]
    :article => [:received_year, :download_year, :journal_editor, :journal_publisher, :honorific]
    :thesis => [:advisor, :ethiopian_year, :deposit_year, :department, :earlier_degree, :month]
  }
}
