import ../drill/drill { Drill }
import ../house/style { Kind, write }
import ../sources/invent { invent }
import ../sources/stock
import ../sources/traps { Trap }
import ../verdicts { on_sample, verdict, verdict_with }
import ./words { find_run, style_words }

test "a journal that's partly like the right one is one mistake, and distractions still count" {
  found = on_sample(:article, "Red Sea", "Black Sea")
  expect found.tally == [1, 0, 0, 0] and found.quotes == ["Black Sea Historical Quarterly"]
  expect found.missed == [:find(:journal)]
  for trap in [Trap.received_year, :download_year, :journal_editor, :honorific] {
    expect found.passed.has(:avoid(trap))
  }
}

test "a wrong fact is quoted whole, whichever end is wrong" {
  (source, right, wrong) = each(
    (invent(:thesis, [], 10), "Hawassa University", "Addis Ababa University"),
    (invent(:article, [], 0), "Highland Agriculture Review", "Highland Agriculture Journal"),
    (Drill {}.round.source(), "Many Tongues, One Market", "Many Tongues, Market One"),
  )

  found = verdict_with(source, right, wrong)
  expect found.tally == [1, 0, 0, 0] and found.quotes == [wrong]
}

test "a word that's added to a miscopy is part of it" {
  found = on_sample(:book, "Wanza Books", "Wanza Boks Ltd")
  expect found.tally == [1, 0, 0, 0] and found.missed == [:find(:publisher)]
}

test "a word that's added to a right fact, a distraction and a second wrong fact are apart" {
  added = on_sample(:book, "Wanza Books", "Wanza Books Ltd")
  expect added.tally == [1, 0, 0, 0] and added.quotes == ["Ltd"] and added.missed == []

  printer = on_sample(:book, "Wanza Books", "Wanza Boks, Unity Offset")
  expect printer.tally == [2, 0, 0, 0] and printer.missed == [:find(:publisher), :avoid(:printer)]

  titles = on_sample(:book, "Salt Roads: Caravans and Credit", "Salt Raods: Gold and Ivory")
  expect titles.tally == [2, 0, 0, 0] and titles.missed == [:find(:title), :find(:subtitle)]
}

// Some of these are like a name or a town that a source prints, and some are a style's words.
const stray_words: List<Text> = [
  "Amber", "Ivory", "1887", "Q.", "Adam", "Truth", "Cora", "Amber and Ivory", "Amber in Ivory",
  "(Amber)", "Amber, Ivory", "Amber: Ivory", "Amber. Ivory", "“Amber”",
]

type Change = add | swap | drop | replace | misspell
type Changes = List<(Change, u8, u8)> where 1 <= it.size <= 3

fn changed(fact: Str, changes: [(Change, u8, u8)]) -> Text {
  var words = fact.split(' ').map(word => Text(word))
  for (change, place, pick) in changes {
    (at, stray) = (Int(place) % words.size, stray_words[Int(pick) % stray_words.size])
    match change {
      :add => words.insert(Int(place) % (words.size + 1), stray)
      :swap => words.swap(at, Int(pick) % words.size)
      :drop => if words.size > 1 { _ = words.remove(at) }
      :replace => words[at] = stray
      :misspell => words[at] = "x{words[at]}"
    }
  }

  words.join(" ")
}

test "any fact but a name, however little or much it's changed, is one mistake of fact" (
  kind: Kind,
  seed: u32,
  changes: Changes,
) {
  source = invent(kind, [], seed)
  right = verdict(source, write(source.parts()))
  for at, part in source.parts() {
    :text(text) = part.fact else continue
    wrong = changed(text, changes)

    // Then the fact is whole and right, and the rest are extra words.
    if find_run(keys_of(wrong), keys_of(text)) is not none { continue }
    var parts = source.parts()
    parts[at].fact = :text(wrong)
    found = verdict(source, write(parts))
    expect found.tally[..3] == [1, 0, 0]

    // By itself, in the place's place, this is the printer's town misspelled.
    if wrong != "Adam" { expect found.missed[0] == :find(part.field) }

    // The note has every word of it, apart from a style's words at either end.
    is_own = keys_of(wrong).map(key => not style_words.has(key))
    expect keys_of(found.quotes[0]).count(key => not style_words.has(key)) == is_own.count(it => it)
    for skill in right.passed {
      if skill is :avoid(trap) and not trap.rivals().has(part.field) and trap != :month {
        expect found.passed.has(skill)
      }
    }
  }
}

test "any other entry of the stock in a fact's place is one mistake of fact, and nothing else" (
  kind: Kind,
  seed: u32,
  pick: u8,
) {
  source = invent(kind, [], seed)
  titles = stock.subjects.flat_map(it => it.papers + [it.journal, it.series, it.department])
  others = titles + stock.universities + stock.publishers + stock.places + stock.printers
  for at, part in source.parts() {
    :text(text) = part.fact else continue
    alike = others.filter(
      other => other != text and keys_of(other).any(key => key.size > 3 and keys_of(text).has(key))
    )
    wrong = if alike.is_empty() {
      others[Int(pick) % others.size]
    } else {
      alike[Int(pick) % alike.size]
    }

    if source.items().any(item => item.fact == :text(wrong)) { continue }
    var parts = source.parts()
    parts[at].fact = :text(wrong)
    expect verdict(source, write(parts)).tally == [1, 0, 0, 0]
  }
}

test "a word that's only like a distraction is part of the wrong fact that it's in" {
  expect on_sample(:book, "Wanza Books", "Wanza Boks Adam").missed == [:find(:publisher)]
  expect verdict_with(invent(:book, [], 193552), "Bahir Dar", "Adam Dar").missed == [:find(:place)]
}

test "a miscopy takes no words from the field beside it" {
  (kind, right, wrong, quotes) = each(
    (Kind.book, "Nairobi: Wanza Books", "Nairobi, Kenya: Wanza Boks", ["Wanza Boks", "Kenya"]),
    (Kind.book, "Nairobi: Wanza Books", "Niarobi: The Wanza Books", ["Niarobi", "The"]),
    (
      Kind.book,
      "Nairobi: Wanza Books",
      "Niarobi, Kenya: New Wanza Boks",
      ["Niarobi, Kenya", "New Wanza Boks"],
    ),
    (Kind.book, "Nairobi: Wanza Books", "York: New Wanza Boks", ["York", "New Wanza Boks"]),
    (Kind.book, "Nairobi: Wanza Books", "York Wanza Boks", ["York", "Wanza Boks"]),
    (
      Kind.book,
      "Roads: Caravans and Credit",
      "Raods Again: Gold: Ivory",
      ["Salt Raods Again", "Gold: Ivory"],
    ),
    (Kind.book, "Wanza Books", "Wanza Boks Ltd, 2015", ["Wanza Boks Ltd", "2015"]),
    (Kind.thesis, "thesis, Jimma", "research thesis, Jima", ["Jima University", "research"]),
    (
      Kind.chapter,
      "Traders”. In",
      "Tradrs in Kaffa”. In Prof.",
      ["Tolls and Tradrs in Kaffa", "Prof"],
    ),
  )

  expect on_sample(kind, right, wrong).quotes == quotes.map(it => Text(it))
}

test "a distraction in its rival's place is one mistake with the rest of its phrase" {
  for wrong in ["Unity Offset Ltd", "New Unity Ofset"] {
    found = on_sample(:book, "Wanza Books", wrong)
    expect found.tally == [1, 0, 0, 0] and found.quotes == [wrong]
    expect found.missed == [:avoid(:printer)]
  }

  expect on_sample(:book, "Wanza Books", "Penguin, Unity Offset").tally == [2, 0, 0, 0]
  expect on_sample(:book, "Wanza Books", "Wanza Boks, Adma").missed.has(:avoid(:printing_town))
}

test "half of a distraction doesn't count as passing it over when it's part of a miscopy" {
  found = on_sample(:thesis, "Jimma", "Department of History, Jima")
  expect found.missed == [:find(:university)] and not found.passed.has(:avoid(:department))

  book = on_sample(:book, "Wanza Books", "Wanza Boks, African Past")
  expect not book.passed.has(:avoid(:series_title)) and book.passed.has(:avoid(:reprint_year))
}
