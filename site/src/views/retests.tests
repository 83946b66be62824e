import test_tabs { css, open_tab }
import ../visits { first_answer, hand_in, right_answer }

with test_tabs

test "a reprint date keeps coming back until it's passed over twice in a row" {
  tab = open_tab("/")
  expect tab.count(css("#aims")) == 0
  hand_in(tab, first_answer.replace("2012", "2014"))
  for passes in 0..2 {
    expect tab.texts(css("#waiting li")) == ["Passing over the reprint date"]
    tab.click("Next source")
    expect tab.texts(css("#aims li")) == ["Passing over the reprint date"]
    expect tab.count(css("#aims .done")) == passes
    expect tab.has_text(css(".spread"), "Reprinted")
    hand_in(tab, right_answer(tab))
  }

  expect tab.count(css("#waiting")) == 0
  tab.click("Next source")
  expect tab.count(css("#aims")) == 0
}

test "neither a correction nor a skip gets round a retest" {
  tab = open_tab("/")
  hand_in(tab, first_answer.replace("Meron Desta", "Desta, M."))
  tab.click("Correct it")
  hand_in(tab, first_answer)
  tab.click("Next source")
  tab.click("Skip this one")
  expect tab.texts(css("#aims li")) == ["Ethiopian names"] and tab.count(css("#aims .done")) == 0
  expect tab.has_text(css(".slip"), "father’s name")
}

test "a long list is cut short" {
  tab = open_tab("/")
  hand_in(tab, "?")
  expect tab.texts(css("#waiting li")) == [
    "Finding the author",
    "Finding the second author",
    "Finding the year",
    "Finding the title",
    "and 2 more",
  ]
}
