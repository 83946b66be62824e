import test_tabs { css, open_blank_tab, open_tab }
import ./house/style { Kind }
import ./sources/skills { Task }
import ./visits { first_answer, open_at, round_of, saved_drill }

with test_tabs

test "two tabs share one drill, and an answer is counted once between them" {
  (one, other) = (open_tab("/"), open_tab("/"))
  one.type("Your reference", first_answer.replace("2012", "2014"))
  expect other.value("Your reference") == first_answer.replace("2012", "2014")
  other.click("Mark it")
  expect one.is_visible("1 to correct")
  one.click("Correct it")
  visits.hand_in(other, first_answer)
  one.click("Next source")
  expect other.texts(css("#aims li")) == ["Passing over the reprint date"]
  expect saved_drill(other).record.answered == 1
}

test "a save that can't be read starts the drill afresh" {
  tab = open_blank_tab()
  tab.store(:local, "drill", `{"round": 7}`)
  tab.visit("/")
  visits.hand_in(tab, first_answer)
  expect tab.is_visible("Ready for the shelf")
}

test "the drill goes on when the browser's storage is full" {
  tab = open_tab("/")
  tab.set_storage_full(true)
  visits.hand_in(tab, first_answer.replace("2012", "2014"))
  tab.click("Next source")
  expect tab.texts(css("#aims li")) == ["Passing over the reprint date"]
}

test "every screen fits a small phone, even with the longest answer" {
  set_time_limit(5m)
  tab = open_at(round_of(each(Kind.all), 5))
  tab.resize(340, 700)
  expect not tab.overflows_horizontally(css("html"))
  visits.hand_in(tab, "Highlands".repeat(30) + "!".repeat(150) + " a, b".repeat(36))
  for screen in ["Drill", "House style", "Progress"] {
    tab.click(screen)
    expect not tab.overflows_horizontally(css("html"))
  }
}

test "a citation and a filing fit a small phone, before and after they're marked" {
  set_time_limit(5m)
  task = each(Task.citation, Task.filing)
  tab = open_at(round_of(:chapter, 5, task: task))
  tab.resize(340, 700)
  expect not tab.overflows_horizontally(css("html"))
  if task == :filing {
    tab.click(css("#answer"))
    tab.click("Mark it")
  } else {
    visits.hand_in(tab, "Highlands".repeat(30) + "!".repeat(150) + " a, b".repeat(36))
  }

  expect tab.is_visible("Next source") and not tab.overflows_horizontally(css("html"))
}

test "nothing that someone clicks or types breaks the page" {
  set_time_limit(120s)
  open_tab("/").run_random_steps(60)
}

// A round is saved as a seed, so this also fails if that seed comes to mean another source.
test "a drill that the first release saved opens with the same source, answer and record" {
  on_desk = `{"kind":"thesis","skills":[{"avoid":"deposit_year"}],"seed":3,"purpose":"retest","answer":"Okafor, O.","stage":"writing"}`
  progress = `{"queue":[{"skill":{"avoid":"deposit_year"},"passes":1}],"tallies":[{"skill":{"avoid":"deposit_year"},"right":1,"missed":1}],"answered":2,"flawless":1,"streak":1}`
  tab = open_blank_tab()
  tab.store(:local, "drill", "\{\"round\":{on_desk},\"record\":{progress}}")
  tab.visit("/")
  expect tab.value("Your reference") == "Okafor, O."
  expect tab.texts(css("#aims li")) == ["Passing over the library’s stamp"]
  expect tab.texts(css(".front .line")) == [
    "",
    "Arba Minch University",
    "Weavers and Their Guilds in Wolaita",
    "by Oliver Okafor",
    ", BA",
    "A thesis submitted for the degree of Master of Arts (MA)",
    "Sene 2005 E.C.",
    "June 2013",
  ]

  visits.hand_in(
    tab,
    "Okafor, O. (2013). Weavers and Their Guilds in Wolaita. MA thesis, Arba Minch University.",
  )
  after = saved_drill(tab).record
  expect (after.answered, after.flawless, after.streak) == (3, 2, 2) and after.queue == []
}

test "a save from before family names had their own skill keeps its source and its retests" {
  skills = `[{"punctuate":"author"},{"punctuate":"coauthor"}]`
  on_desk =
    `{"kind":"article","skills":SKILLS,"seed":3,"purpose":"retest"}`.replace("SKILLS", skills)
  progress = `{"queue":[{"skill":{"punctuate":"author"},"passes":1},{"skill":{"punctuate":"coauthor"},"passes":0}]}`
  tab = open_blank_tab()
  tab.store(:local, "drill", "\{\"round\":{on_desk},\"record\":{progress}}")
  tab.visit("/")
  expect tab.texts(css("#aims li")) == ["Punctuating the author", "Punctuating the second author"]
  visits.hand_in(
    tab,
    "Okafor, O. and Selamawit Wolde (2013). “What the Telegraph Clerks Knew”. Red Sea Historical Quarterly, 24(3), pp. 72–90.",
  )
  expect tab.is_visible("Ready for the shelf")
  expect tab.texts(css("#waiting li")) == ["Punctuating the second author"]
}
