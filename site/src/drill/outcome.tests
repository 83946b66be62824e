import ../filing/lists
import ../house/names { Name }
import ../house/style { Kind, write }
import ../marking/highlights { highlight }
import ../marking/marking { mark }
import ../samples
import ../sources/invent { invent }
import ../verdicts { on_citation, on_reference, on_sample }

test "each mistake is traced to its own skill, with the facts first" {
  answer =
    "Dr Bekele, T. and Kamau, N. (2018). Salt Roads, Caravans and Credit. Wanza Books: Nairobi."
  expect on_reference(:book, answer).missed == [
    :avoid(:reprint_year), :find(:edition), :avoid(:honorific), :name(:three_part), :order(:place),
    :punctuate(:subtitle),
  ]
}

test "a distraction only counts as passed over if its rival was cited" {
  expect on_reference(:thesis, samples.thesis).passed.has(:avoid(:ethiopian_year))

  passed = on_sample(:thesis, " (2015)", "").passed
  expect not passed.has(:avoid(:ethiopian_year)) and passed.has(:avoid(:advisor))
  expect not passed.has(:avoid(:month))
}

test "nonsense passes nothing" { expect on_reference(each(Kind.all), "?").passed == [] }

test "whatever is missed or passed was tested by the source" (kind: Kind, cut: u8) {
  found = on_reference(kind, samples.article.first_chars(cut))
  expect (found.missed + found.passed).all(skill => skill.is_tested_by(samples.source(kind)))
}

test "two titles that changed places come back, and the editor between them counts as right" {
  answer = "Tigist Bekele (2015). “Salt Roads”. In Kamau, N. (ed.), Tolls and Traders, pp. 60–84. Nairobi: Wanza Books."
  found = on_reference(:chapter, answer)
  expect found.missed == [:order(:chapter_title), :order(:book_title)]
  expect found.passed.has(:order(:editor))
}

test "a distraction that's shortened or spelled out still comes back" {
  department = on_sample(:thesis, "Jimma", "Dept. of History and Heritage, Jimma")
  expect department.missed == [:avoid(:department)]
  expect on_reference(:book, "Doctor {samples.book}").missed == [:avoid(:honorific)]
  expect on_sample(:thesis, "Bekele", "Bekele, B.A.").missed == [:avoid(:earlier_degree)]
}

test "half of a distraction doesn't count as passing it over" {
  found = on_sample(:thesis, "Jimma", "Department of History, Jimma")
  expect not found.passed.has(:avoid(:department))
}

test "any distraction with a slip in it comes back, and no part of one counts as passed over" (
  kind: Kind,
  seed: u32,
  at: u8,
) {
  source = invent(kind, [], seed)
  house = write(source.parts())
  for item in source.items() {
    :decoy(trap) = item.role else continue
    printed = item.fact.printed()
    half = mark(source, "{house} {printed.first_chars(printed.char_count() / 2 + 1)}")
    expect not outcome_of(source, half).passed.has(:avoid(trap))

    // A number or a short word with a slip in it is another number or word.
    var letters = printed.char_list()
    if letters.size < 6 or letters[0].is_digit() { continue }
    letters.insert(Int(at) % letters.size, 'q')
    slipped = mark(source, "{house} {letters.map(c => "{c}").join("")}")
    expect outcome_of(source, slipped).missed == [:avoid(trap)]
    expect source.items().filter(it => highlight(slipped, it) == :taken) == [item]
  }
}

test "the skill of placing the pages is named in the plural" {
  answer = samples.chapter.replace(", pp. 60–84", "") + " pp. 60–84."
  expect on_reference(:chapter, answer).comes_back() == ["Where the pages go"]
}

test "a family name's punctuation is a skill apart from the marks between fields" {
  (family, field) = ("Punctuating a family name", "Punctuating the second author")
  expect on_sample(:book, "and Kamau, N.", "and Kamau N").comes_back() == [family]
  expect on_sample(:book, "and Kamau, N.", "& Kamau, N.").comes_back() == [field]
  expect on_sample(:book, "and Kamau, N.", "& Kamau N").comes_back() == [field, family]
  expect on_sample(:chapter, "Kamau, N.", "Kamau, N").comes_back() == [family]
}

test "the marks between fields count as right beside a slip in a family name, and the reverse" {
  slipped = on_sample(:book, "Kamau, N.", "Kamau N")
  expect slipped.passed.has(:punctuate(:coauthor))
  expect on_sample(:book, "e and K", "e & K").passed.has(:punctuate_family_name)
}

test "a family name's punctuation is only got right in the house form" {
  other = each("Nora Kamau", "N. Kamau", "Kamau, Nora", "Kamua, N.", "Tanaka, H.", "et al.")
  found = on_sample(:book, "Kamau, N.", other)
  expect not (found.passed + found.missed).has(:punctuate_family_name)
}

test "one family name doesn't make up for a slip in another, even one that costs no mark" {
  author = Name { case: :family_first, first: "Choi", second: "Minji" }
  book = samples.source(:book, author: author)
  house = write(book.parts())
  without = house.replace(" and Kamau, N.", "")
  (answer, is_passed) = each(
    (house.replace("Kamau, N.", "Kamau N"), false),
    (house.replace("Kamau, N.", "Kamua N."), false),
    (house.replace("Kamau, N.", "N Kamau"), false),
    ("{without} Kamau, N", false),
    ("{without} Kamau, N.", true),
    (house.replace("Kamau, N.", "Nora Kamau"), true),
  )

  expect outcome_of(book, mark(book, answer)).passed.has(:punctuate_family_name) == is_passed
}

test "one wrong fact brings back finding that fact, and extra words bring back nothing" {
  expect on_sample(:thesis, "2015", "n.d.").missed == [:find(:year)]
  expect on_sample(:book, "2nd", "Third").missed == [:find(:edition)]
  expect on_sample(:book, "Salt Roads", "Gold, Ivory and Slaves").missed == [:find(:title)]
  expect on_sample(:book, "Nairobi", "Nairobi, Kenya").missed == []
}

test "half of a distraction doesn't count as passing it over when it's part of a wrong fact" {
  found = on_sample(:thesis, "MA thesis", "Diploma thesis, Department of History")
  expect found.missed == [:find(:degree)]
  expect not found.passed.has(:avoid(:department)) and found.passed.has(:avoid(:advisor))
}

test "the start of any long distraction in any wrong fact doesn't count as passing it over" (
  kind: Kind,
  seed: u32,
  at: u8,
) {
  source = invent(kind, [], seed)
  for item in source.items() {
    :decoy(trap) = item.role else continue
    [one, two, _, ..] = item.fact.printed().split(' ').list() else continue
    var parts = source.parts()
    lost = Int(at) % parts.size
    parts[lost].fact = :text("Xyzzy, {one} {two}")
    expect not outcome_of(source, mark(source, write(parts))).passed.has(:avoid(trap))
  }
}

test "a citation's names, order and punctuation have their own skills" {
  expect on_citation(:book, "(Bekele and Kamau, N., 2015, p. 63)").comes_back() == [
    "Ethiopian names with a grandfather’s name, in the text",
    "Family names printed last, in the text",
  ]

  expect on_citation(:chapter, "(2015, Tigist Bekele, p. 63)").comes_back()
    == ["Where the year goes, in the text"]
  expect on_citation(:thesis, "Tigist Bekele, 2015, p. 63").comes_back()
    == ["Punctuating the author, in the text"]
}

test "a late bracket brings back the author's punctuation, and doesn't count for the year's" {
  (kind, answer) = each(
    (Kind.thesis, "Tigist Bekele (2015, p. 63)"),
    (Kind.book, "Tigist Bekele and Kamau (2015, p. 63)"),
  )

  expect on_citation(kind, answer).comes_back() == ["Punctuating the author, in the text"]
  passed = labels(on_citation(kind, answer).passed)
  expect not passed.has("Punctuating the year, in the text")
  expect passed.has("Punctuating the page, in the text")
}

test "a citation's authors and year are found by the same skills as a reference's" {
  expect on_citation(:book, "(Dr Tigist Bekele, 2018, p. 63)").comes_back()
    == ["Finding the second author", "Passing over the reprint date", "Passing over the honorific"]
  expect on_citation(:chapter, "(Simon, 2015, p. 63)").comes_back()
    == ["Passing over the neighbouring chapter"]
  expect on_citation(:book, "(Tigist Bekele and Kamau, 2015, p. 63, Unity Offset)").comes_back()
    == []
}

test "each of a citation's own distractions brings back its own skill" {
  (answer, skill) = each(
    ("(Kamau, 2015, p. 63)", "Passing over the book’s editor"),
    ("(Tigist Bekele, 2015, p. 71)", "Passing over the PDF reader’s counter"),
    ("(Tigist Bekele, 2015, pp. 60–84)", "Passing over the page range"),
    ("(Tigist Bekele, 2015)", "Finding the page"),
    ("(Tigist Bekele, 2015, pp. 41–59)", "Finding the page"),
    ("(Tigist Bekele, 2015: 63)", "Punctuating the page, in the text"),
  )

  expect on_citation(:chapter, answer).comes_back() == [skill]
}

fn labels(skills: [Skill]) -> List<Text> { skills.map(skill => skill.label()).sorted() }

test "each wrong gap brings back one skill, and only the right gap counts any as right" {
  (name, year, alphabet) = (
    "Ethiopian names with a grandfather’s name, in filing",
    "Filing by year",
    "Filing alphabetically",
  )

  found = List.filled_by(6, gap => filing_outcome(lists.thesis(), gap))
  expect found.map(it => labels(it.missed)) == [[alphabet], [name], [alphabet], [year], [], [name]]
  expect found.map(it => labels(it.passed)) == [[], [], [], [], [name, alphabet, year], []]
  expect found.map(it => it.missed.first()?.strand())
    == [:order, :names, :order, :order, none, :names]
}

test "a list with no other work by the author doesn't count for filing by year" {
  expect labels(filing_outcome(lists.ruths_book(:ethiopian_lookalike), 3).passed)
    == ["Ethiopian names that look European, in filing", "Filing alphabetically"]
  expect labels(filing_outcome(lists.ruths_book(:family_last), 4).passed)
    == ["Family names printed last, in filing", "Filing alphabetically"]
}
