// Whole answers with several mistakes at once, as students make them.
import ../verdicts { on_citation, on_reference, on_sample }

test "a book in APA's style has its place, its first author and two joints to correct" {
  answer = "Bekele, T., & Kamau, N. (2015). Salt roads: Caravans and credit (2nd ed.). Wanza Books."
  found = on_reference(:book, answer)
  expect found.tally == [1, 1, 0, 2]
  expect found.headings == [
    "You left out the place",
    "The author’s name breaks its rule",
    "Check the punctuation of the second author",
    "Check the punctuation of the edition",
  ]
}

test "a chapter in MLA's style has its place, both names and three moves to correct" {
  answer = "Bekele, Tigist. “Tolls and Traders.” Salt Roads, edited by Nora Kamau, Wanza Books, 2015, pp. 60-84."
  found = on_reference(:chapter, answer)
  expect found.tally == [1, 2, 3, 0]
  expect found.headings == [
    "You left out the place",
    "The author’s name breaks its rule",
    "The editor’s name breaks its rule",
    "You put the year out of order",
    "You put the editor out of order",
    "You put the pages out of order",
  ]
}

test "an article in Vancouver's style has every fact, and five other things to correct" {
  answer = "Wolde TB, Kamau N. Silver Thalers. Red Sea Historical Quarterly. 2015;12(3):41-59."
  found = on_reference(:article, answer)
  expect found.tally == [0, 1, 1, 3]
  expect found.headings == [
    "The author’s name breaks its rule",
    "You put the year out of order",
    "Check the punctuation of the second author",
    "Check the punctuation of the article title",
    "Check the punctuation of the pages",
  ]

  expect found.comes_back().has("Punctuating a family name")
  expect found.comes_back().has("Punctuating the second author")
}

test "a thesis's initial, era, degree and university are each quoted whole in one note" {
  answer = "Tigist Bekele, W. (2007EC). Weavers in Chencha: An Exploratory Survey. Masters of Arts thesis, Jima University Press."
  found = on_reference(:thesis, answer)
  expect found.tally == [2, 1, 0, 1]
  expect found.quotes == ["2007EC", "Jima University Press", "Tigist Bekele, W.", "Masters of Arts"]
}

test "another chapter's pages after pgs., and then the printer, bring back three skills" {
  found = on_sample(
    :chapter,
    "pp. 60–84. Nairobi: Wanza Books.",
    "pgs. 85 to 98. Nairobi: Unity Offset Ltd.",
  )

  expect found.tally == [2, 0, 0, 1]
  expect found.comes_back() == [
    "Passing over the neighbouring chapter",
    "Passing over the printer",
    "Punctuating the pages",
  ]
}

test "a citation with et al., two distractions and a colon has five things to correct" {
  found = on_citation(:book, "(Bekele et al., 2018: 71)")
  expect found.tally == [3, 1, 0, 1]
  expect found.headings == [
    "The source doesn’t give that for the second author",
    "You took the reprint date for the year",
    "You took the PDF reader’s counter for the page",
    "The author’s name breaks its rule",
    "Check the punctuation of the page",
  ]
}
