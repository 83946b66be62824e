// Invents the five references that a source is filed among.
import random { Rng }
import ../house/filing_order { NameKey, Work, name_key, other_words, word_key }
import ../house/names { Name }
import ../house/style { Fact, Field, Kind, Part }
import ../sources/people { pick }
import ../sources/source { Item, Source }
import ../sources/stock { Subject }
import ./filing { Filing, list_size }

// The same arguments always give the same list. It may have another work by the source's author
// even if it doesn't need one.
pub fn invent_list(source: Source, needs_other_work: Bool, seed: Int) -> Filing {
  var rng = random.stream(seed, 1)
  own = own_work(source)
  var entries = parting_entries(edit rng, own.author)
  if needs_other_work or rng.chance(0.3) {
    entries.push(Entry { author: own.author, year: year_apart(edit rng, printed_years(source)) })
  }

  while entries.size < list_size { entries.push(any_entry(edit rng, own.author, entries)) }

  // Each has a subject to itself, so no title is there twice.
  subjects = rng.sample(stock.subjects, list_size)
  var others = List<Work>()
  for i, entry in entries { others.push(publish(edit rng, entry, subjects[i], source)) }

  Filing.of(own, others.sorted_by(work => work.rank())) else panic("the list was made to be fair")
}

fn own_work(source: Source) -> Work {
  parts = source.reference()
  some(:name(author)) = parts.first()?.fact else panic("a reference starts with its author")
  year = parts.first_where(part => part.field == :year)?.cited().to_int()
  Work { author, year: year else panic("a reference has a year"), parts }
}

data Entry { author: Name, year: Int }

// Somebody stands between the author and where each other word of the name would go.
fn parting_entries(edit rng: Rng, author: Name) -> List<Entry> {
  var entries = List<Entry>()
  for word in other_words(author) {
    if entries.any(entry => is_between(name_key(entry.author), author, word)) { continue }
    entries.push(entry_from(edit rng, listed.filter(it => is_between(name_key(it), author, word))))
  }

  entries
}

fn is_between(key: NameKey, author: Name, word: Str) -> Bool {
  word_key(word) < key < name_key(author) or name_key(author) < key < word_key(word)
}

// Some share the author's first word, so that the second has to be compared too.
fn any_entry(edit rng: Rng, author: Name, entries: [Entry]) -> Entry {
  taken = entries.map(entry => name_key(entry.author)) + [name_key(author)]
  free = listed.filter(it => not taken.has(name_key(it)))
  namesakes = free.filter(it => it.filed_under() == author.filed_under())
  entry_from(edit rng, if rng.chance(0.2) and not namesakes.is_empty() { namesakes } else { free })
}

fn entry_from(edit rng: Rng, choices: [Name]) -> Entry {
  author = rng.choice(choices) else panic("the stock has somebody for every place")
  Entry { author, year: rng.between(1995, 2022) }
}

const listed: List<Name> = listed_people()

fn listed_people() -> List<Name> {
  own_names = stock.ethiopian_own_names + stock.shared_given_names
  families = stock.ethiopian_fathers
    + stock.shared_second_names
    + stock.family_names
    + stock.family_first_names.map(name => name.0)
    + stock.listed_family_names

  own_names.flat_map(first => stock.listed_fathers.map(second => Name {
    case: :ethiopian,
    first,
    second,
  }))
    + families.flat_map(second => stock.listed_given_names.map(first => Name {
      case: :family_last,
      first,
      second,
    }))
}

fn printed_years(source: Source) -> List<Int> {
  source.items().filter(is_year).filter_map(item => item.fact.printed().to_int())
}

fn is_year(item: Item) -> Bool {
  match item.role {
    :wanted(field) => field == :year
    :decoy(trap) => trap.rivals().has(:year)
  }
}

// A year before all of these or after them all, so that taking the wrong one can't change the gap.
fn year_apart(edit rng: Rng, years: [Int]) -> Int {
  claim (every year in years { result < year }) or every year in years { year < result }

  (some(first), some(last)) = (years.min(), years.max()) else panic("a source prints its year")
  if rng.chance(0.5) { first - rng.between(1, 5) } else { last + 1 }
}

// A chapter would need an editor too, so the list has the other three kinds.
fn publish(edit rng: Rng, entry: Entry, subject: Subject, source: Source) -> Work {
  kind = pick(edit rng, [Kind.book, Kind.article, Kind.thesis])
  titles = match kind {
    :book => subject.books.map(book => book.0)
    :thesis => subject.theses.flat_map(title => stock.districts.map(place => "{title} in {place}"))
    else => subject.papers
  }

  printed = source.items().map(item => item.fact.printed())
  title =
    rng.choice(titles.filter(it => not printed.has(it))) else panic("no source prints them all")
  page = rng.between(41, 160)
  var parts = List<Part>()
  for field in kind.fields() {
    fact: Fact = match field {
      :author => :name(entry.author)
      :year => :text("{entry.year}")
      :title | :article_title => :text(title)
      :journal => :text(subject.journal)
      :volume => :text("{rng.between(11, 39)}")
      :issue => :text("{rng.between(1, 4)}")
      :pages => :text("{page}–{page + rng.between(13, 27)}")
      :place => :text(pick(edit rng, stock.places))
      :publisher => :text(pick(edit rng, stock.publishers))
      :degree => :text(subject.degree.short)
      :university => :text(pick(edit rng, stock.universities))
      else => continue
    }

    parts.push(Part { field, fact })
  }

  Work { author: entry.author, year: entry.year, parts }
}
