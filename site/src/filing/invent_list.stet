// Invents the five references that a source is filed among.
import random { Rng }
import ../house/filing_order { Author, Work }
import ../house/names { Name }
import ../house/style { Fact, Kind, Part }
import ../sources/people { pick }
import ../sources/source { Item, Source }
import ../sources/stock { Subject }
import ./filing { Filing, Gap, is_in_order, list_size }
import ./parting { is_between, is_parted }

// The same arguments always give the same list. It may have another work by the source's author
// even if it doesn't need one.
pub fn invent_list(source: Source, needs_other_work: Bool, seed: Int) -> Filing {
  // The list is fair by how it's made. The rest only panic if the source or the stock lacks
  // something.
  claim never panics except [own_work, year_apart, entry_from, publish]
  claim terminates
  claim source.author() == result.own.author.name and result.own.parts == source.parts()

  // Each kind of mistake can be made, and the one of the year whenever it's needed.
  claim any gap: Gap { result.mistake_at(gap) is some(:under(_)) }
  claim any gap: Gap { result.mistake_at(gap) == :alphabetically }
  claim if needs_other_work {
    any gap: Gap { result.mistake_at(gap) == :by_year }
  }

  var rng = random.stream(seed, 1)
  own = own_work(source)
  years = printed_years(source) + [own.year]
  entries = draw_entries(edit rng, listed, own.author, years, needs_other_work)
  filing = shelve(own, published(edit rng, entries, source))
  proof parting.name_can_be_missed(filing)
  proof parting.alphabet_can_be_missed(filing)
  proof if filing.others.find_where(work => filing.is_other_work(work)) is some(at) {
    parting.year_can_be_missed(filing, at)
  }

  filing
}

fn own_work(source: Source) -> Work {
  claim source.author() == result.author.name and result.parts == source.parts()

  parts = source.parts()
  name = source.author() else panic("a source has an author")
  year = parts.first_where(part => part.field == :year)?.cited().to_int()
  Work { author: Author(name), year: year else panic("a reference has a year"), parts }
}

fn shelve(own: Work, works: [Work]) -> Filing {
  proved require works.size == list_size and is_parted(own.author, works)
  proved require works.all_distinct(work => work.author.key)
  proved require every work in works { work.rank() != own.rank() }
  claim never panics
  claim result.own == own and is_parted(own.author, result.others)
  claim result.others.all_distinct(work => work.author.key)
  claim every work in works { result.others.has(work) }

  others = works.sorted_by(work => work.rank())
  proof parting.words_are_apart(own, others)
  Filing.of(own, others) else panic("the list was made to be fair")
}

// The authors and years of the other five, which have no parts yet.
fn draw_entries(
  edit rng: Rng,
  authors: [Author],
  own: Author,
  years: [Int],
  needs_other_work: Bool,
) -> List<Work> {
  claim result.size == list_size and is_parted(own, result)
  claim result.all_distinct(entry => entry.author.key)
  claim if needs_other_work { result.any(entry => entry.author == own) }

  // Whichever year the student takes from the source, it goes on the same side of the other work.
  claim every entry in result {
    if entry.author.key == own.key { is_outside(entry.year, years) }
  }

  var entries = List<Work>()
  for done, stray in own.strays {
    invariant entries.size <= done and entries.all_distinct(entry => entry.author.key)
    invariant every entry in entries { entry.author.key != own.key }
    invariant every earlier in own.strays[..done] {
      entries.any(entry => is_between(entry.author, own, earlier))
    }

    if entries.any(entry => is_between(entry.author, own, stray)) { continue }
    entries.push(entry_from(edit rng, authors.filter(it => is_between(it, own, stray))))
  }

  if needs_other_work or rng.chance(0.3) {
    entries.push(Work { author: own, year: year_apart(edit rng, years) })
  }

  while entries.size < list_size {
    invariant entries.size <= list_size and is_parted(own, entries)
    invariant entries.all_distinct(entry => entry.author.key)
    invariant if needs_other_work { entries.any(entry => entry.author == own) }
    invariant every entry in entries {
      if entry.author.key == own.key { is_outside(entry.year, years) }
    }

    entries.push(any_entry(edit rng, authors, own, entries))
  }

  entries
}

// Some share the author's first word, so that the second has to be compared too.
fn any_entry(edit rng: Rng, authors: [Author], own: Author, entries: [Work]) -> Work {
  claim result.author.key != own.key
  claim every entry in entries { entry.author.key != result.author.key }

  free =
    authors.filter(it => it.key != own.key and entries.all(entry => entry.author.key != it.key))
  namesakes = free.filter(it => it.key.0 == own.key.0)
  entry_from(edit rng, if rng.chance(0.2) and not namesakes.is_empty() { namesakes } else { free })
}

fn entry_from(edit rng: Rng, choices: [Author]) -> Work {
  claim choices.has(result.author)

  author = rng.choice(choices) else panic("the stock has somebody for every place")
  Work { author, year: rng.between(1995, 2022) }
}

const listed: List<Author> = listed_people().map(name => Author(name))

fn listed_people() -> List<Name> {
  own_names = stock.ethiopian_own_names + stock.shared_given_names
  families = stock.ethiopian_fathers
    + stock.shared_second_names
    + stock.family_names
    + stock.family_first_names.map(name => name.0)
    + stock.listed_family_names

  own_names.flat_map(first => stock.listed_fathers.map(second => Name {
    case: :ethiopian,
    first,
    second,
  }))
    + families.flat_map(second => stock.listed_given_names.map(first => Name {
      case: :family_last,
      first,
      second,
    }))
}

fn printed_years(source: Source) -> List<Int> {
  source.items().filter(is_year).filter_map(item => item.fact.printed().to_int())
}

fn is_year(item: Item) -> Bool {
  match item.role {
    :wanted(field) => field == :year
    :decoy(trap) => trap.rivals().has(:year)
  }
}

spec fn is_outside(other: Int, years: [Int]) -> Bool {
  (every year in years { other < year }) or every year in years { year < other }
}

// A year before all of these or after them all, so that taking the wrong one can't change the gap.
fn year_apart(edit rng: Rng, years: [Int]) -> Int {
  claim is_outside(result, years)

  (some(first), some(last)) = (years.min(), years.max()) else panic("a source prints its year")
  if rng.chance(0.5) { first - rng.between(1, 5) } else { last + 1 }
}

// Each has a subject to itself, so no title is there twice.
fn published(edit rng: Rng, entries: [Work], source: Source) -> List<Work> {
  proved require entries.size == list_size
  claim result.size == entries.size
  claim every i, work in result {
    work.author == entries[i].author and work.year == entries[i].year
  }

  subjects = rng.sample(stock.subjects, list_size)
  var works = entries.list()
  for i in 0..works.size {
    works[i].parts = publish(edit rng, entries[i], subjects[i], source)
  }

  works
}

// A chapter would need an editor too, so the list has the other three kinds.
fn publish(edit rng: Rng, entry: Work, subject: Subject, source: Source) -> List<Part> {
  kind = pick(edit rng, [Kind.book, Kind.article, Kind.thesis])
  titles = match kind {
    :book => subject.books.map(book => book.0)
    :thesis => subject.theses.flat_map(title => stock.districts.map(place => "{title} in {place}"))
    else => subject.papers
  }

  printed = source.items().map(item => item.fact.printed())
  title =
    rng.choice(titles.filter(it => not printed.has(it))) else panic("no source prints them all")
  page = rng.between(41, 160)
  var parts = List<Part>()
  for field in kind.fields() {
    fact: Fact = match field {
      :author => :name(entry.author.name)
      :year => :text("{entry.year}")
      :title | :article_title => :text(title)
      :journal => :text(subject.journal)
      :volume => :text("{rng.between(11, 39)}")
      :issue => :text("{rng.between(1, 4)}")
      :pages => :text("{page}–{page + rng.between(13, 27)}")
      :place => :text(pick(edit rng, stock.places))
      :publisher => :text(pick(edit rng, stock.publishers))
      :degree => :text(subject.degree.short)
      :university => :text(pick(edit rng, stock.universities))
      else => continue
    }

    parts.push(Part { field, fact })
  }

  parts
}
