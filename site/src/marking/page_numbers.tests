import ../house/style { Kind }
import ../sources/invent { invent, invent_to_cite }
import ../sources/source { Source }
import ../verdicts { on_citation, on_sample, verdict_with }

test "pg. in a citation is one mistake of punctuation" {
  found = on_citation(:thesis, "(Tigist Bekele, 2015, pg. 63)")
  expect found.tally == [0, 0, 0, 1] and found.missed == [:punctuate(:page)]
  expect found.passed.has(:avoid(:pdf_counter))
}

test "the right pages after pgs., or joined by to, are one mistake of punctuation" {
  found = on_sample(:chapter, "pp. 60–84", each("pgs. 60–84", "pp. 60 to 84"))
  expect found.tally == [0, 0, 0, 1] and found.missed == [:punctuate(:pages)]
}

test "the wrong pages, joined by to, are one mistake of fact" {
  found = on_sample(:chapter, "60–84", "60 to 90")
  expect found.tally == [1, 0, 0, 0] and found.missed == [:find(:pages)]

  cited = on_citation(:chapter, "(Tigist Bekele, 2015, pp. 60 to 84)")
  expect cited.tally == [1, 0, 0, 0] and cited.missed == [:avoid(:page_range)]
}

// A source that asks for a page or for pages, with those and the house's mark before them.
fn paged(kind: Kind, seed: Int, is_in_text: Bool) -> (Source, Text, Text) {
  if is_in_text or kind is :book | :thesis {
    source = invent_to_cite(kind, [], seed)
    return (source, "p. ", source.fact_for(:page)?.in_reference() else "")
  }

  source = invent(kind, [], seed)
  (source, "pp. ", source.fact_for(:pages)?.in_reference() else "")
}

// The pages that a source prints, rightly or as a distraction, and one that it doesn't.
fn printed_pages(source: Source) -> List<Text> {
  items = source.items().filter(
    item => item.role is :wanted(:page | :pages)
      | :decoy(:pdf_counter | :page_range | :other_chapter)
  )
  items.flat_map(item => keys_of(item.fact.printed())).filter(is_number) + ["999"]
}

test "pg. and pgs. are marked as page and pages are, before any pages" (
  kind: Kind,
  seed: u32,
  is_in_text: Bool,
  pick: u8,
) {
  (source, mark, right) = paged(kind, seed, is_in_text)
  others = printed_pages(source)
  for pages in [right, others[Int(pick) % others.size]] {
    for (short, long) in [
      ("pg. ", "page "), ("Pg", "page"), ("pgs. ", "pages "), ("pgs ", "pages "),
    ] {
      found = verdict_with(source, mark + right, short + pages)
      expect found.unquoted() == verdict_with(source, mark + right, long + pages).unquoted()
      if pages == right { expect found.tally == [0, 0, 0, 1] }
    }
  }
}

test "any two pages joined by to have the facts that they would with a dash" (
  kind: Kind,
  seed: u32,
  is_in_text: Bool,
  picks: (u8, u8),
) {
  (source, mark, right) = paged(kind, seed, is_in_text)
  pages = printed_pages(source)
  drawn = "{pages[Int(picks.0) % pages.size]}–{pages[Int(picks.1) % pages.size]}"
  for range in [right, drawn].filter(it => it.contains("–")) {
    dashed = verdict_with(source, mark + right, mark + range)
    found = verdict_with(source, mark + right, mark + range.replace("–", " to "))
    if range == right {
      expect found.tally == [0, 0, 0, 1] and found.missed == [:punctuate(:pages)]
    } else {
      expect found.unquoted() == dashed.unquoted()
    }
  }
}

test "the word to is an extra word anywhere but between two pages" {
  expect on_sample(:book, "2015", "2015 to 2017").quotes == ["to 2017"]
  expect on_sample(:chapter, "60–84", "60–84 to").quotes == ["to"]
}
