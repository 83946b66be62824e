import test_tabs { BrowserTab, css, open_tab }
import ./visits { first_answer, hand_in, open_at, right_answer, round_of }

with test_tabs

fn marks(tab: BrowserTab) -> List<Text> { tab.texts(css(".marks dd")) }

test "a new student's first book goes as README.md shows" {
  tab = open_tab("/")
  for line in [
    "Language and Society Library", "Series editor: Samuel Thomas", "Many Tongues, One Market",
    "Dr Meron Desta and Birtukan Gemechu", "Wanza Books", "Uppsala", "This edition published 2012",
    "Reprinted 2014", "Printed in Chennai",
  ] {
    expect tab.has_text(css(".spread"), line)
  }

  answer =
    "Meron Desta and Birtukan Gemechu (2014). Many Tongues, One Market. Uppsala: Wanza Books."
  tab.type("Your reference", answer)
  tab.press_in("Your reference", "enter")
  expect tab.is_visible("1 to correct") and marks(tab) == ["1 mistake", "Right", "Right", "Right"]
  expect tab.texts(css(".corrections strong")) == ["You took the reprint date for the year"]
  expect tab.texts(css(".corrections del, .corrections ins")) == ["2014", "2012"]
  for _ in 0..2 {
    expect tab.texts(css("#waiting li")) == ["Passing over the reprint date"]
    tab.click("Next source")
    expect tab.has_text(css(".spread"), "Reprinted")
    hand_in(tab, right_answer(tab))
  }

  expect tab.count(css("#waiting")) == 0
}

test "a right answer is right in all four ways, and Enter hands it in" {
  tab = open_tab("/")
  tab.type("Your reference", first_answer)
  tab.press_in("Your reference", "enter")
  expect tab.texts(css("#verdict")) == ["Ready for the shelf"] and tab.is_focused(css("#verdict"))
  expect tab.texts(css(".marks dt")) == ["Facts", "Names", "Order", "Punctuation"]
  expect marks(tab) == ["Right", "Right", "Right", "Right"]
  expect not tab.is_visible("Correct it")

  tab.click("Next source")
  expect tab.is_visible("Cite this chapter in the text")
  expect tab.value("Your citation") == "" and tab.is_focused("Your citation")
}

test "each mistake is counted in its own strand, and explained" {
  tab = open_tab("/")
  hand_in(tab, "Desta, M. & Gemechu, B. (2014). Many Tongues, One Market. Uppsala: Wanza Books.")
  expect tab.texts(css("#verdict")) == ["4 to correct"]
  expect marks(tab) == ["1 mistake", "2 mistakes", "Right", "1 mistake"]
  expect tab.texts(css(".corrections del"))
    == ["2014", "Desta, M.", "Gemechu, B.", "M. & Gemechu, B."]
  expect tab.texts(css(".corrections ins"))
    == ["2012", "Meron Desta", "Birtukan Gemechu", "Desta and Birtukan Gemechu"]
  expect tab.texts(css("#written [data-strand=facts]")) == ["2014"]
  expect tab.attribute(css("#written [data-strand=facts]"), "data-label") == "Year"
  expect tab.texts(css("#expected")) == [first_answer]
}

test "a right fact in the wrong place is one mistake, and isn't called missing" {
  tab = open_tab("/")
  hand_in(
    tab,
    "Meron Desta and Birtukan Gemechu. Many Tongues, One Market. Uppsala: Wanza Books, 2012.",
  )
  expect marks(tab) == ["Right", "Right", "1 mistake", "Right"]
  expect tab.texts(css(".corrections strong")) == ["You put the year out of order"]
}

test "a blank answer can't be handed in, and nonsense earns nothing" {
  tab = open_tab("/")
  tab.type("Your reference", "  ")
  tab.press_in("Your reference", "enter")
  expect tab.is_disabled("Mark it")
  hand_in(tab, "???")
  expect marks(tab) == ["6 mistakes", "Not marked", "Not marked", "Not marked"]
  expect tab.texts(css("#written")) == ["???"]
}

test "an answer can be corrected and marked again" {
  tab = open_tab("/")
  hand_in(tab, first_answer.replace("2012", "2014"))
  tab.click("Correct it")
  expect tab.value("Your reference") == first_answer.replace("2012", "2014")
  hand_in(tab, first_answer)
  expect tab.is_visible("Ready for the shelf")
}

test "a half-written answer and a marked one both outlast a reload" {
  tab = open_tab("/")
  tab.type("Your reference", "Meron Desta and")
  tab.reload()
  expect tab.value("Your reference") == "Meron Desta and"
  hand_in(tab, first_answer)
  tab.reload()
  expect tab.is_visible("Ready for the shelf")
}

test "skipping clears the answer and brings another source" {
  tab = open_tab("/")
  tab.type("Your reference", "Meron")
  tab.click("Skip this one")
  expect tab.is_visible("Cite this chapter in the text") and tab.value("Your citation") == ""
}

test "the source gives nothing away until the answer is marked" {
  tab = open_tab("/")
  expect tab.count(css(".leaf [data-highlight], .leaf [data-tip]")) == 0
  hand_in(tab, first_answer.replace("2012", "2014").replace("Uppsala: ", ""))
  expect tab.texts(css(".leaf [data-highlight=taken]")) == ["2014"]
  expect tab.texts(css(".leaf [data-highlight=overlooked]")) == ["Uppsala", "2012"]
  expect tab.count(css(".leaf [data-highlight=found]")) == 4
  expect tab.attribute(css(".fact", text: "Uppsala"), "data-tip") == "Place"
}

test "while an answer is being corrected, each note goes away as it's mended" {
  tab = open_tab("/")
  hand_in(tab, first_answer.replace("2012", "2014").replace(":", ","))
  tab.click("Correct it")
  expect tab.count(css(".corrections li")) == 2
  tab.type("Your reference", first_answer.replace(":", ","))
  expect tab.texts(css(".corrections strong")) == ["Check the punctuation of the publisher"]
  expect not tab.is_visible("That’s everything mended.")
  tab.type("Your reference", first_answer)
  expect tab.is_visible("That’s everything mended.")
}

test "a right answer is told which distractions it passed over" {
  tab = open_tab("/")
  hand_in(tab, first_answer)
  expect tab.texts(css(".passed-over strong"))
      .map(it => Text(it.trim_prefix("You passed over the ")))
    == [
      "reprint date", "series editor", "series title", "foreword’s writer", "printer’s town",
      "honorific",
    ]
}

test "the notes, the labels and the retests all blame two facts that changed places" {
  tab = open_tab("/")
  hand_in(
    tab,
    "Meron Desta and Birtukan Gemechu (2012). Wanza Books. Uppsala: Many Tongues, One Market.",
  )
  expect marks(tab) == ["Right", "Right", "2 mistakes", "Right"]
  expect tab.texts(css(".corrections strong"))
    == ["You put the title out of order", "You put the publisher out of order"]
  expect tab.texts(css("#written [data-strand]")) == ["Wanza Books", "Many Tongues, One Market"]
  expect tab.texts(css("#waiting li")) == ["Where the title goes", "Where the publisher goes"]
  tab.click("Next source")
  expect tab.texts(css("#aims li")) == ["Where the title goes", "Where the publisher goes"]
}

test "an answer can be up to 600 characters long" {
  expect open_tab("/").attribute(css("#answer"), "maxlength") == "600"
}

// This is by Zewditu Bekele, from 2011, on pages 122–138 of a book that Ruth Abraham edited. The
// sentence is on page 129, which the reader counts as 137.
fn open_citation() -> BrowserTab { open_at(round_of(:chapter, 4, task: :citation)) }

test "a citation is marked, explained and corrected as a reference is" {
  tab = open_citation()
  hand_in(tab, "Bekele, 2011, p. 137")
  expect marks(tab) == ["1 mistake", "1 mistake", "Right", "1 mistake"]
  expect tab.texts(css(".corrections ins")) == ["129", "Zewditu Bekele", "(Zewditu Bekele …)"]
  expect tab.texts(css("#expected")) == ["(Zewditu Bekele, 2011, p. 129)"]
  expect tab.texts(css(".leaf [data-highlight=taken]")) == ["137 of 218"]
  expect tab.texts(css(".leaf [data-highlight=overlooked]")) == ["129"]
  expect tab.texts(css("#waiting li")) == [
    "Passing over the PDF reader’s counter",
    "Ethiopian names, in the text",
    "Punctuating the author, in the text",
  ]

  tab.click("Correct it")
  expect tab.is_visible("Correct your citation")
  tab.type("Your citation", "(Zewditu Bekele, 2011, p. 137)")
  expect tab.texts(css(".corrections strong")) == ["You took the PDF reader’s counter for the page"]
  tab.type("Your citation", "(Zewditu Bekele, 2011, p. 129).")
  expect tab.is_visible("That’s everything mended.")
}

test "a right citation is told which of its own distractions it passed over" {
  tab = open_citation()
  hand_in(tab, "(Zewditu Bekele, 2011, p. 129)")
  expect marks(tab) == ["Right", "Right", "Right", "Right"]
  expect tab.texts(css(".passed-over strong"))
      .map(it => Text(it.trim_prefix("You passed over the ")))
    == [
      "series editor",
      "neighbouring chapter",
      "PDF reader’s counter",
      "page range",
      "book’s editor",
    ]
}

test "a citation whose bracket opens at the year has one note, and one skill comes back" {
  tab = open_citation()
  hand_in(tab, "Zewditu Bekele (2011, p. 129)")
  expect marks(tab) == ["Right", "Right", "Right", "1 mistake"]
  expect tab.texts(css(".corrections del")) == ["Zewditu Bekele (2011"]
  expect tab.texts(css(".corrections ins")) == ["(Zewditu Bekele, 2011"]
  expect tab.texts(css("#waiting li")) == ["Punctuating the author, in the text"]
}
