import test_tabs { BrowserTab, css, open_tab }
import ../filing/reasons { describe }
import ../visits {
  answer_rightly, first_answer, hand_in, open_at, right_answer, round_of, saved_drill,
}

// The table needs layout, so these tests run in Chromium and are given more time.
with test_tabs

fn stats(tab: BrowserTab) -> List<Text> { tab.texts(css(".stats dd")) }

// This takes the reprint date and turns one name round. It finds five of the six facts, and passes
// over five of the six distractions.
fn make_two_mistakes(tab: BrowserTab) {
  hand_in(tab, first_answer.replace("2012", "2014").replace("Meron Desta", "Desta, M."))
}

test "there's nothing to show before the first answer" {
  set_time_limit(120s)
  tab = open_tab("/")
  tab.click("Progress")
  expect stats(tab) == ["0", "0", "0", "0"] and not tab.is_visible("Start over")
  expect tab.texts(css(".score span")) == List.filled(4, Text("Not marked yet"))
  expect tab.is_visible("Nothing yet. Whatever you miss will be listed here.")
}

test "the figures are those of the first marking" {
  set_time_limit(120s)
  tab = open_tab("/")
  make_two_mistakes(tab)
  tab.click("Correct it")
  hand_in(tab, first_answer)
  tab.click("Progress")
  expect stats(tab) == ["1", "0", "0", "2"]
  expect tab.texts(css(".score span"))
    == ["10 of 11 right", "0 of 1 right", "6 of 6 right", "6 of 6 right"]
  expect tab.attribute(css(".score[data-strand=facts] .bar div"), "style") == "width: 90%;"
}

test "the table follows each skill until it's cleared" {
  set_time_limit(120s)
  tab = open_tab("/")
  make_two_mistakes(tab)
  for status in ["Coming back", "Cleared"] {
    tab.click("Next source")
    hand_in(tab, right_answer(tab))
    tab.click("Progress")
    right = if status == "Cleared" { "2" } else { "1" }
    expect tab.texts(css("tbody td")) == [
      "Passing over the reprint date", "Facts", "1", right, status, "Practise",
      "Ethiopian names", "Names", "1", right, status, "Practise",
    ]

    tab.click("Drill")
  }

  tab.click("Next source")
  hand_in(tab, "?")
  tab.click("Next source")
  hand_in(tab, right_answer(tab))
  tab.click("Progress")
  expect stats(tab)[..3] == ["5", "3", "1"]
}

test "Practise brings a source for that skill" {
  set_time_limit(120s)
  tab = open_tab("/")
  make_two_mistakes(tab)
  tab.click("Progress")
  tab.click("Practise: Ethiopian names")
  expect tab.is_visible("You asked to practise") and tab.is_focused("Your reference")
  expect tab.texts(css("#aims li")) == ["Ethiopian names"]
}

test "starting over asks first" {
  set_time_limit(120s)
  tab = open_tab("/")
  make_two_mistakes(tab)
  tab.click("Progress")
  tab.click("Start over")
  tab.press("escape")
  expect stats(tab) == ["1", "0", "0", "2"]
  tab.click("Start over")
  tab.click("Forget it all")
  expect stats(tab) == ["0", "0", "0", "0"]
}

test "what's missed most is listed first" {
  set_time_limit(120s)
  tab = open_tab("/")
  make_two_mistakes(tab)
  tab.click("Next source")
  hand_in(tab, right_answer(tab).replace_first(" ", ", "))
  tab.click("Progress")
  expect tab.texts(css("tbody td"))[..4] == ["Ethiopian names", "Names", "2", "0"]
}

test "two facts that changed places are listed, and the one between them counts as right" {
  set_time_limit(120s)
  tab = open_tab("/")
  hand_in(
    tab,
    "Meron Desta and Birtukan Gemechu (2012). Wanza Books. Uppsala: Many Tongues, One Market.",
  )
  tab.click("Progress")
  expect tab.texts(css(".score[data-strand=order] span")) == ["4 of 6 right"]
  expect tab.texts(css("tbody td:first-child"))
    == ["Where the title goes", "Where the publisher goes"]
}

test "Practise asks before it drops a half-written answer" {
  set_time_limit(120s)
  tab = open_tab("/")
  make_two_mistakes(tab)
  tab.click("Next source")
  tab.type("Your reference", "Half an answer")
  tab.click("Progress")
  tab.click("Practise: Ethiopian names")
  tab.press("escape")
  tab.click("Drill")
  expect tab.value("Your reference") == "Half an answer"

  tab.click("Progress")
  tab.click("Practise: Ethiopian names")
  tab.click("Drop it and practise")
  expect tab.is_visible("You asked to practise") and tab.is_focused("Your reference")
  expect tab.value("Your reference") == ""
}

test "a slip in a family name is listed by itself, outlasts a reload and can be practised" {
  set_time_limit(120s)
  tab = open_at(round_of(:thesis, 3))
  hand_in(tab, right_answer(tab).replace("Okafor, O.", "Okafor O"))
  expect tab.texts(css(".marks dd")) == ["Right", "Right", "Right", "1 mistake"]
  tab.reload()
  tab.click("Progress")
  expect tab.texts(css("tbody td"))
    == ["Punctuating a family name", "Punctuation", "1", "0", "Coming back", "Practise"]
  tab.click("Practise: Punctuating a family name")
  expect tab.texts(css("#aims li")) == ["Punctuating a family name"]
  hand_in(tab, right_answer(tab))
  expect tab.count(css("#waiting .done")) == 1
}

test "of two neighbours that changed places, one is missed and the other isn't counted" {
  set_time_limit(120s)
  tab = open_tab("/")
  hand_in(tab, first_answer.replace("Uppsala: Wanza Books", "Wanza Books: Uppsala"))
  tab.click("Progress")
  expect tab.texts(css(".score[data-strand=order] span")) == ["4 of 5 right"]
  expect tab.texts(css("tbody td:first-child")) == ["Where the place goes"]
}

test "a skill's name isn't cut off, at any width" {
  set_time_limit(120s)
  tab = open_at(round_of(:thesis, 3, skills: [:avoid(:ethiopian_year)]))
  hand_in(tab, right_answer(tab).replace("2013", "2005 EC"))
  tab.click("Progress")
  for width in [1280, 800, 340] {
    tab.resize(width, 800)
    expect tab.texts(css("tbody td:first-child")) == ["Passing over the Ethiopian calendar year"]
    expect not tab.overflows_horizontally(css("tbody td:first-child"))
  }
}

test "flawless answers bring a reference, a citation, a filing and a reference, and each counts once" {
  set_time_limit(120s)
  tab = open_tab("/")
  hand_in(tab, first_answer)
  for task in [
    "Cite this chapter in the text",
    "File this article in the list",
    "Write the reference for this thesis",
  ] {
    tab.click("Next source")
    expect tab.is_visible(task)
    answer_rightly(tab)
  }

  tab.click("Progress")
  expect stats(tab) == ["4", "4", "4", "0"]
  expect tab.texts(css(".stats dt"))
    == ["Tasks done", "Right first time", "Right in a row", "Coming back"]
}

test "Practise brings the task that a skill belongs to" {
  set_time_limit(120s)
  tab = open_at(round_of(:chapter, 4, task: :citation))
  hand_in(tab, "(Bekele, 2015, p. 129)")
  tab.click("House style")
  tab.click("Start a filing")
  filing = saved_drill(tab).round.filing()
  wrong =
    List.filled_by(6, gap => gap).first_where(gap => filing.mistake_at(gap) == :alphabetically)
  tab.click(describe(filing, wrong else panic("some gap is only out of order")))
  tab.click("Mark it")
  for (skill, task) in [
    ("Ethiopian names, in the text", "Cite this"),
    ("Filing alphabetically", "File this"),
    ("Finding the year", "Write the reference"),
  ] {
    tab.click("Progress")
    tab.click("Practise: {skill}")
    expect tab.has_text(css(".task h2"), task) and tab.texts(css("#aims li")) == [skill]
  }
}

test "the longest skill's name isn't cut off at any width, and nor is anything beside it" {
  set_time_limit(120s)
  tab = open_at(round_of(:thesis, 4, skills: [:name_in_text(:three_part)], task: :citation))
  hand_in(tab, right_answer(tab).replace("Hiwot ", ""))
  tab.click("Progress")
  for width in [1280, 800, 769, 721, 701, 340] {
    tab.resize(width, 800)
    expect tab.is_visible("Ethiopian names with a grandfather’s name, in the text")
    for column in 1..=5 {
      expect not tab.overflows_horizontally(css("tbody td:nth-child({column})"))
    }
  }
}
