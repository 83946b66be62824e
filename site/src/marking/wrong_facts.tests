import ../drill/drill { Drill }
import ../sources/invent { invent }
import ../sources/traps { Trap }
import ../verdicts { on_sample, verdict_with }

test "a journal that's partly like the right one is one mistake, and distractions still count" {
  found = on_sample(:article, "Red Sea", "Black Sea")
  expect found.tally == [1, 0, 0, 0] and found.quotes == ["Black Sea Historical Quarterly"]
  expect found.missed == [:find(:journal)]
  for trap in [Trap.received_year, :download_year, :journal_editor, :honorific] {
    expect found.passed.has(:avoid(trap))
  }
}

test "a wrong fact is quoted whole, whichever end is wrong" {
  (source, right, wrong) = each(
    (invent(:thesis, [], 10), "Hawassa University", "Addis Ababa University"),
    (invent(:article, [], 0), "Highland Agriculture Review", "Highland Agriculture Journal"),
    (Drill {}.round.source(), "Many Tongues, One Market", "Many Tongues, Market One"),
  )

  found = verdict_with(source, right, wrong)
  expect found.tally == [1, 0, 0, 0] and found.quotes == [wrong]
}

test "a word that's added to a miscopy is part of it" {
  found = on_sample(:book, "Wanza Books", "Wanza Boks Ltd")
  expect found.tally == [1, 0, 0, 0] and found.missed == [:find(:publisher)]
}

test "a word that's added to a right fact, a distraction and a second wrong fact are apart" {
  added = on_sample(:book, "Wanza Books", "Wanza Books Ltd")
  expect added.tally == [1, 0, 0, 0] and added.quotes == ["Ltd"] and added.missed == []

  printer = on_sample(:book, "Wanza Books", "Wanza Boks, Unity Offset")
  expect printer.tally == [2, 0, 0, 0] and printer.missed == [:find(:publisher), :avoid(:printer)]

  titles = on_sample(:book, "Salt Roads: Caravans and Credit", "Salt Raods: Gold and Ivory")
  expect titles.tally == [2, 0, 0, 0] and titles.missed == [:find(:title), :find(:subtitle)]
}
