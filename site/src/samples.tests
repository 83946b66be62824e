// One source of each kind with every distraction on it, for tests whose answers are written by
// hand.
import random
import ./house/names { Name }
import ./house/style { Kind }
import ./sources/citing { Quote, to_cite }
import ./sources/details { Details }
import ./sources/layouts { lay_out }
import ./sources/source { Source }
import ./sources/stock { Degree }

pub const book = "Tigist Bekele and Kamau, N. (2015). Salt Roads: Caravans and Credit. 2nd edn. Nairobi: Wanza Books."
pub const chapter = "Tigist Bekele (2015). “Tolls and Traders”. In Kamau, N. (ed.), Salt Roads, pp. 60–84. Nairobi: Wanza Books."
pub const article = "Tigist Bekele and Kamau, N. (2015). “Silver Thalers”. Red Sea Historical Quarterly, 12(3), pp. 41–59."

pub const thesis =
  "Tigist Bekele (2015). Weavers in Chencha: An Exploratory Survey. MA thesis, Jimma University."

pub const tigist = Name {
  case: :three_part,
  first: "Tigist",
  second: "Bekele",
  grandfather: "Wolde",
}

pub const nora = Name { case: :family_last, first: "Nora", second: "Kamau" }
pub const hiroshi = Name { case: :family_first, first: "Tanaka", second: "Hiroshi" }
const dawit = Name { case: :ethiopian, first: "Dawit", second: "Alemu" }

// A test can change any of the details that it's about. `title` is a book's or a thesis's.
pub fn source(
  kind: Kind,
  author: Name = tigist,
  colleague: Name = nora,
  overseer: Name = hiroshi,
  bystander: Name = dawit,
  title: Text? = none,
  degree: Degree = stock.subjects[1].degree,
  university: Str = "Jimma University",
) -> Source {
  var rng = random.new(0)
  lay_out(kind, Details {
    ..details.draw(edit rng, :ethiopian),
    author,
    colleague,
    overseer,
    bystanders: (bystander, Name { case: :ethiopian_lookalike, first: "Ruth", second: "Simon" }),
    honorific: "Dr",
    subject: stock.subjects[1],
    book: (title else "Salt Roads", "Caravans and Credit"),
    papers: ["Silver Thalers", "Tolls and Traders", "Remembering the Famine"],
    thesis: (title else "Weavers in Chencha", "An Exploratory Survey"),
    degree,
    university,
    edition: "2nd",
    publisher: "Wanza Books",
    place: "Nairobi",
    printer: "Unity Offset",
    printing_town: "Adama",
    year: 2015,
    earlier_year: 2012,
    later_year: 2018,
    volume: 12,
    issue: 3,
    page_starts: [41, 60, 85, 99],
  })
}

// The same source, to be cited in the text.
pub fn quoted(kind: Kind, author: Name = tigist) -> Source {
  quote = Quote { sentence: "Salt was money.", page: 63, pdf_page: 71, pdf_pages: 240 }
  to_cite(source(kind, author: author), quote)
}

// The ways in which a student might write any name, one of which is the house's.
pub fn forms_of(name: Name) -> List<Text> {
  [(name.first, name.second), (name.second, name.first)].flat_map(((one, other)) => [
    "{one} {other}",
    "{one}, {other}",
    "{one}, {other.first_chars(1)}.",
    "{one.first_chars(1)}. {other}",
    one,
  ]) + [name.printed()]
}

pub fn one_of(choices: [Text], pick: u8) -> Text { choices[Int(pick) % choices.size] }
