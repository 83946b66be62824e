import test_tabs { css, open_tab }
import ../visits { first_answer, hand_in, open_at, right_answer, round_of, saved_drill }

with test_tabs

test "a reprint date keeps coming back until it's passed over twice in a row" {
  tab = open_tab("/")
  expect tab.count(css("#aims")) == 0
  hand_in(tab, first_answer.replace("2012", "2014"))
  for passes in 0..2 {
    expect tab.texts(css("#waiting li")) == ["Passing over the reprint date"]
    tab.click("Next source")
    expect tab.texts(css("#aims li")) == ["Passing over the reprint date"]
    expect tab.count(css("#aims .done")) == passes
    expect tab.has_text(css(".spread"), "Reprinted")
    hand_in(tab, right_answer(tab))
  }

  expect tab.count(css("#waiting")) == 0
  tab.click("Next source")
  expect tab.count(css("#aims")) == 0
}

test "neither a correction nor a skip gets round a retest" {
  tab = open_tab("/")
  hand_in(tab, first_answer.replace("Meron Desta", "Desta, M."))
  tab.click("Correct it")
  hand_in(tab, first_answer)
  tab.click("Next source")
  tab.click("Skip this one")
  expect tab.texts(css("#aims li")) == ["Ethiopian names"] and tab.count(css("#aims .done")) == 0
  expect tab.has_text(css(".slip"), "father’s name")
}

test "a long list of waiting skills is cut short" {
  tab = open_tab("/")
  hand_in(tab, "?")
  expect tab.texts(css("#waiting li")) == [
    "Finding the author",
    "Finding the second author",
    "Finding the year",
    "Finding the title",
    "and 2 more",
  ]
}

test "a thesis's month keeps coming back until it's passed over twice in a row" {
  tab = open_at(round_of(:thesis, 1))
  hand_in(tab, right_answer(tab).replace("2010", "June 2010"))
  expect tab.texts(css(".marks dd")) == ["1 mistake", "Right", "Right", "Right"]
  expect tab.texts(css(".corrections strong")) == ["Leave out the month"]
  expect tab.texts(css(".leaf [data-highlight=taken]")) == ["June"]
  for _ in 0..2 {
    expect tab.texts(css("#waiting li")) == ["Passing over the month"]
    tab.click("Next source")
    expect tab.is_visible("Write the reference for this thesis")
    expect tab.texts(css("#aims li")) == ["Passing over the month"]
    hand_in(tab, right_answer(tab))
    expect tab.is_visible("You passed over the month")
  }

  expect tab.count(css("#waiting")) == 0
}

test "a degree that's copied as printed is one note, and comes back for its punctuation" {
  tab = open_at(round_of(:thesis, 1))
  hand_in(tab, right_answer(tab).replace("MSc", "Master of Science (MSc)"))
  expect tab.texts(css(".marks dd")) == ["Right", "Right", "Right", "1 mistake"]
  expect tab.texts(css(".corrections del")) == ["Master of Science (MSc) thesis, Mekelle"]
  expect tab.texts(css(".corrections ins")) == ["MSc thesis, Mekelle"]
  expect tab.texts(css("#waiting li")) == ["Punctuating the degree"]
}

test "a date that mixes the calendars is one note, which leaves the year right" {
  tab = open_at(round_of(:thesis, 3, skills: [:avoid(:ethiopian_year)]))
  hand_in(tab, right_answer(tab).replace("2013", "Sene 2013 E.C."))
  expect tab.texts(css(".marks dd")) == ["1 mistake", "Right", "Right", "Right"]
  expect tab.texts(css(".corrections strong")) == ["Leave out the Ethiopian calendar year"]
  expect tab.texts(css(".corrections del")) == ["Sene … E.C."]
  expect tab.texts(css("#written [data-strand]")) == ["Sene", "E.C."]
  expect tab.texts(css(".leaf [data-highlight=taken]")) == ["2005"]
  expect tab.texts(css("#waiting li")) == ["Passing over the Ethiopian calendar year"]
}

test "a retest that the chosen kind can't give says so, and that kind comes once it's cleared" {
  tab = open_tab("/")
  tab.type("Kind of source", "Theses")
  hand_in(tab, first_answer.replace("2012", "2014"))
  for _ in 0..2 {
    tab.click("Next source")
    expect tab.has_text(css(".spread"), "Reprinted") and tab.value("Kind of source") == "thesis"
    expect tab.texts(css("#aims small"))
      == ["Theses can’t test “Passing over the reprint date”, so this source is of another kind."]
    hand_in(tab, right_answer(tab))
  }

  tab.click("Next source")
  expect tab.is_visible("Cite this thesis in the text")
}

test "nothing is said of a kind that could test the skill, even before that kind has come" {
  tab = open_tab("/")
  hand_in(tab, first_answer.replace("Meron Desta", "Desta, M."))
  tab.click("Next source")
  tab.type("Kind of source", "Theses")
  expect tab.is_visible("Write the reference for this chapter")
  expect tab.texts(css("#aims li")) == ["Ethiopian names"] and tab.count(css("#aims small")) == 0
}

test "keeping the grandfather's initial on both retests leaves that skill waiting" {
  tab = open_at(round_of(:thesis, 1, skills: [:name(:three_part)]))
  for _ in 0..3 {
    author = saved_drill(tab).round.source().author() else panic("a source has an author")
    initial = author.grandfather?.first_chars(1) else panic("the name has three parts")
    kept = "{author.in_reference()}, {initial}."
    hand_in(tab, right_answer(tab).replace(author.in_reference(), kept))
    expect tab.texts(css(".marks dd")) == ["Right", "1 mistake", "Right", "Right"]
    expect tab.texts(css(".corrections del")) == [kept]
    expect tab.texts(css("#waiting li")) == ["Ethiopian names with a grandfather’s name"]
    tab.click("Next source")
    expect tab.count(css("#aims .done")) == 0
  }
}

test "a university that's partly like the right one is one note, and only it comes back" {
  tab = open_at(round_of(:thesis, 10))
  hand_in(tab, right_answer(tab).replace("Hawassa", "Addis Ababa"))
  expect tab.is_visible("1 to correct")
  expect tab.texts(css(".corrections del")) == ["Addis Ababa University"]
  expect tab.texts(css("#written [data-strand]")) == ["Addis Ababa University"]
  expect tab.texts(css("#waiting li")) == ["Finding the university"]
}

test "the era is shown as it was typed, even when it touches the right year" {
  era = each("EC", "ዓ.ም.")
  tab = open_at(round_of(:thesis, 3, skills: [:avoid(:ethiopian_year)]))
  hand_in(tab, right_answer(tab).replace("2013", "2013{era}"))
  expect tab.texts(css(".corrections strong")) == ["Leave out the Ethiopian calendar year"]
  expect tab.texts(css("#written [data-strand]")) == [era]
  expect tab.texts(css("#waiting li")) == ["Passing over the Ethiopian calendar year"]
}
