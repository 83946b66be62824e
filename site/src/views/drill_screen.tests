import test_tabs { BrowserTab, css, open_blank_tab, open_tab }
import ../visits { answer_rightly, first_answer, hand_in, open_at, round_of, saved_drill }

with test_tabs

const choice = "Kind of source"

fn chosen(tab: BrowserTab) -> List<Text> { tab.texts(css("option:checked")) }

fn task(tab: BrowserTab) -> Text { tab.texts(css(".task h2")).join("") }

// Gives the next tasks flawless answers, and returns their headings.
fn go_on(tab: BrowserTab, tasks: Int) -> List<Text> {
  var headings = List<Text>()
  for _ in 0..tasks {
    tab.click("Next source")
    headings.push(task(tab))
    answer_rightly(tab)
  }

  headings
}

test "a new student has all kinds, which take turns" {
  tab = open_tab("/")
  expect tab.texts(css("option")) == ["All kinds", "Books", "Chapters", "Articles", "Theses"]
  expect chosen(tab) == ["All kinds"] and task(tab) == "Write the reference for this book"
  hand_in(tab, first_answer)
  expect go_on(tab, 3) == [
    "Cite this chapter in the text",
    "File this article in the list",
    "Write the reference for this thesis",
  ]
}

test "a choice leaves the book and the typed words, and then brings theses for every task" {
  set_time_limit(120s)
  tab = open_tab("/")
  tab.type("Your reference", "Meron Desta")
  desk = tab.texts(css(".desk"))
  tab.type(choice, "Theses")
  expect tab.count(css("dialog")) == 0 and tab.texts(css(".desk")) == desk
  expect tab.value("Your reference") == "Meron Desta"
  hand_in(tab, first_answer)
  expect go_on(tab, 4) == [
    "Cite this thesis in the text",
    "File this thesis in the list",
    "Write the reference for this thesis",
    "Cite this thesis in the text",
  ]

  tab.click("Progress")
  expect tab.texts(css(".stats dt"))[0] == "Tasks done" and tab.texts(css(".stats dd"))[0] == "5"
}

test "a choice, before or after marking, changes neither the marks nor Progress" {
  set_time_limit(120s)
  tab = open_tab("/")
  if each(true, false) { hand_in(tab, first_answer.replace("2012", "2014")) }
  result = tab.texts(css(".result"))
  tab.click("Progress")
  progress = tab.screen()
  tab.click("Drill")
  tab.type(choice, "Chapters")
  expect chosen(tab) == ["Chapters"] and tab.texts(css(".result")) == result
  tab.click("Progress")
  expect tab.screen() == progress
}

test "skipping keeps to the chosen kind, and all kinds go on from the one on the desk" {
  tab = open_at(round_of(:article, 1))
  tab.type(choice, "Articles")
  for heading in ["Cite this article in the text", "File this article in the list"] {
    tab.click("Skip this one")
    expect task(tab) == heading
  }

  tab.type(choice, "All kinds")
  tab.click("Skip this one")
  expect task(tab) == "Write the reference for this thesis"
}

test "House style and Practise bring the chosen kind" {
  set_time_limit(120s)
  tab = open_tab("/")
  hand_in(tab, first_answer.replace(" (2012)", "").replace("Books.", "Books, 2012."))
  _ = go_on(tab, 2)
  tab.type(choice, "Chapters")
  tab.click("House style")
  tab.click("Start a filing")
  expect task(tab) == "File this chapter in the list"
  tab.click("Progress")
  expect tab.texts(css("tbody td"))
    == ["Where the year goes", "Order", "1", "2", "Cleared", "Practise"]
  tab.click("Practise: Where the year goes")
  expect task(tab) == "Write the reference for this chapter"
}

test "the choice outlasts a reload with the picked gap, is shared, and is lost by starting over" {
  set_time_limit(120s)
  tab = open_tab("/")
  first_book = tab.texts(css(".desk"))
  hand_in(tab, first_answer)
  _ = go_on(tab, 1)
  tab.click("Next source")
  list = tab.texts(css(".entry"))
  tab.click(css("#answer"))
  tab.type(choice, "Books")
  tab.reload()
  expect list.size == 5 and tab.texts(css(".entry")) == list and tab.is_checked(css("#answer"))
  other = open_tab("/")
  expect chosen(tab) == ["Books"] and chosen(other) == ["Books"]

  tab.click("Progress")
  tab.click("Start over")
  tab.click("Forget it all")
  tab.click("Drill")
  expect chosen(tab) == ["All kinds"] and tab.texts(css(".desk")) == first_book
  expect chosen(other) == ["All kinds"]
}

test "one tab can choose while another is being typed in" {
  (one, other) = (open_tab("/"), open_tab("/"))
  one.type("Your reference", "Meron")
  other.type(choice, "Theses")
  expect chosen(one) == ["Theses"] and one.value("Your reference") == "Meron"
  hand_in(one, first_answer)
  one.click("Next source")
  expect task(other) == "Cite this thesis in the text"
}

test "a save from before there was a choice opens with all kinds, and its source and retests" {
  on_desk = `{"kind":"chapter","skills":[{"avoid":"page_range"}],"seed":4,"purpose":"retest","task":"citation","answer":"(Zewditu","gap":null,"stage":"writing"}`
  progress = `{"queue":[{"skill":{"avoid":"page_range"},"passes":1}],"answered":2}`
  tab = open_blank_tab()
  tab.store(:local, "drill", "\{\"round\":{on_desk},\"record\":{progress}}")
  tab.visit("/")
  expect chosen(tab) == ["All kinds"] and tab.value("Your citation") == "(Zewditu"
  expect tab.texts(css("#aims li")) == ["Passing over the page range"]
  hand_in(tab, "(Zewditu Bekele, 2011, p. 129)")
  expect tab.is_visible("Ready for the shelf") and saved_drill(tab).record.queue == []
}

test "the choice works by keyboard, and is in view on a small phone" {
  set_time_limit(120s)
  tab = open_tab("/")
  tab.resize(340, 700)
  expect not tab.overflows_horizontally(css("html"))
  box = tab.bounding_box(choice)
  expect box.x >= 0 and box.x + box.width <= 340 and box.y + box.height < 350
  tab.focus(choice)
  for kind in ["Books", "Chapters"] {
    tab.press("down")
    expect chosen(tab) == [kind] and tab.is_focused(choice)
  }

  expect saved_drill(tab).chosen == :chapter
}
