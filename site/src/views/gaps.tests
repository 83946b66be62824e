import test_tabs { BrowserTab, css, open_tab }
import ../visits { open_at, round_of, saved_drill }

with test_tabs

// This is a thesis by Hiwot Wolde Bekele, from 2020.
fn open_filing() -> BrowserTab {
  open_at(
    round_of(:thesis, 4, skills: [:name_in_filing(:three_part), :file_by_year], task: :filing)
  )
}

const own =
  "Hiwot Wolde (2020). Oral Traditions of Settlement in Bale. MA thesis, Addis Ababa University."

const right_gap = "Between Hiwot Wolde (2019) and Mulugeta, P. (1997)"

fn authors(tab: BrowserTab) -> List<Text> {
  tab.texts(css(".entry")).map(entry => entry.cut(')').0 + ")")
}

test "a filing shows five references and six gaps, and not the source's own" {
  tab = open_filing()
  expect authors(tab) == [
    "Elias Abate (2004)",
    "Hiwot Abate (2015)",
    "Hiwot Wolde (2019)",
    "Mulugeta, P. (1997)",
    "Ruth Abate (2006)",
  ]

  expect tab.is_visible("Ruth Abate (2006). Wax, Gold and Chalk. Oxford: Red Terrace Press.")
  expect tab.count(css("[type=radio]")) == 6 and tab.is_disabled("Mark it")
  expect tab.is_visible("File this thesis in the list") and tab.has_text(css(".slip"), "Bekele")
  tab.click(right_gap)
  expect not tab.is_visible(own)
  tab.click("Mark it")
  expect tab.is_visible(own) and authors(tab)[3] == "Hiwot Wolde (2020)"
  expect tab.texts(css("#verdict")) == ["Ready for the shelf"] and tab.is_focused(css("#verdict"))
  expect tab.texts(css(".marks dd")) == ["Not marked", "Right", "Right", "Not marked"]
  expect tab.has_text(css(".reason"), "filed under “Hiwot”") and tab.count(css(".wrong-gap")) == 0
}

test "a wrong gap is one mistake, whose note shows the right gap" {
  (gap, names, order, skill) = each(
    (
      "Before Elias Abate (2004)",
      "1 mistake",
      "Not marked",
      "Ethiopian names with a grandfather’s name, in filing",
    ),
    (
      "Between Hiwot Abate (2015) and Hiwot Wolde (2019)",
      "Not marked",
      "1 mistake",
      "Filing by year",
    ),
    (
      "Between Elias Abate (2004) and Hiwot Abate (2015)",
      "Not marked",
      "1 mistake",
      "Filing alphabetically",
    ),
  )

  tab = open_filing()
  tab.click(gap)
  tab.click("Mark it")
  expect tab.texts(css(".marks dd")) == ["Not marked", names, order, "Not marked"]
  expect tab.texts(css(".corrections del")) == [gap]
    and tab.texts(css(".corrections ins")) == [right_gap]
  expect tab.count(css(".wrong-gap")) == 1 and tab.texts(css("#expected")) == [own]
  expect not tab.is_visible("Correct it") and tab.texts(css("#waiting li")) == [skill]

  tab.click("Next source")
  expect tab.texts(css("#aims li")) == [skill] and tab.is_disabled("Mark it")
  tab.click(css("#answer"))
  tab.click("Skip this one")
  expect tab.count(css("input:checked")) == 0 and tab.is_focused(css("#answer"))
}

test "a filing can be started, picked and handed in by the keyboard" {
  set_time_limit(120s)
  tab = open_tab("/")
  tab.click("House style")
  tab.press_in("Start a filing", "enter")
  for key in ["enter", "down", "down", "down", "up"] { tab.press(key) }

  expect saved_drill(tab).round.gap == 2 and saved_drill(tab).record.answered == 0
  tab.press("enter")
  expect tab.is_focused(css("#verdict")) and saved_drill(tab).record.answered == 1
}

test "a picked gap is a half-written answer, which outlasts a reload and isn't dropped unasked" {
  tab = open_filing()
  tab.click(right_gap)
  tab.reload()
  expect tab.is_checked(right_gap)
  tab.click("House style")
  tab.click("Start a citation")
  expect tab.is_visible("Drop your half-written answer?")
  tab.press("escape")
  tab.click("Drill")
  expect tab.is_checked(right_gap)

  tab.click("Mark it")
  tab.click("House style")
  tab.click("Start a citation")
  expect tab.is_focused("Your citation")
}

test "two tabs share a picked gap, and it's counted once between them" {
  (one, other) = (open_filing(), open_tab("/"))
  one.click("Before Elias Abate (2004)")
  other.click(right_gap)
  expect one.is_checked(right_gap)
  one.click("Mark it")
  expect other.is_visible("Ready for the shelf") and saved_drill(other).record.answered == 1
}
