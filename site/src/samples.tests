// One source of each kind with every distraction on it, for tests whose answers are written by
// hand.
import random
import ./house/names { Name }
import ./house/style { Kind }
import ./sources/citing { Quote, to_cite }
import ./sources/details { Details }
import ./sources/layouts { lay_out }
import ./sources/source { Source }
import ./sources/stock

pub const book = "Tigist Bekele and Kamau, N. (2015). Salt Roads: Caravans and Credit. 2nd edn. Nairobi: Wanza Books."
pub const chapter = "Tigist Bekele (2015). “Tolls and Traders”. In Kamau, N. (ed.), Salt Roads, pp. 60–84. Nairobi: Wanza Books."
pub const article = "Tigist Bekele and Kamau, N. (2015). “Silver Thalers”. Red Sea Historical Quarterly, 12(3), pp. 41–59."

pub const thesis =
  "Tigist Bekele (2015). Weavers in Chencha: An Exploratory Survey. MA thesis, Jimma University."

pub fn source(kind: Kind) -> Source {
  var rng = random.new(0)
  lay_out(kind, Details {
    ..details.draw(edit rng, :ethiopian),
    author: Name { case: :three_part, first: "Tigist", second: "Bekele", grandfather: "Wolde" },
    colleague: Name { case: :family_last, first: "Nora", second: "Kamau" },
    overseer: Name { case: :family_first, first: "Tanaka", second: "Hiroshi" },
    bystanders: (
      Name { case: :ethiopian, first: "Dawit", second: "Alemu" },
      Name { case: :ethiopian_lookalike, first: "Ruth", second: "Simon" },
    ),
    honorific: "Dr",
    subject: stock.subjects[1],
    book: ("Salt Roads", "Caravans and Credit"),
    papers: ["Silver Thalers", "Tolls and Traders", "Remembering the Famine"],
    thesis: ("Weavers in Chencha", "An Exploratory Survey"),
    degree: stock.subjects[1].degree,
    university: "Jimma University",
    edition: "2nd",
    publisher: "Wanza Books",
    place: "Nairobi",
    printer: "Unity Offset",
    printing_town: "Adama",
    year: 2015,
    earlier_year: 2012,
    later_year: 2018,
    volume: 12,
    issue: 3,
    page_starts: [41, 60, 85, 99],
  })
}

// The same source, to be cited in the text.
pub fn quoted(kind: Kind) -> Source {
  to_cite(source(kind), Quote {
    sentence: "Salt was money.",
    page: 63,
    pdf_page: 71,
    pdf_pages: 240,
  })
}
