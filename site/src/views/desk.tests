import test_tabs { css, wait }
import ../drill/drill { Round }
import ../sources/skills { Skill }
import ../visits { hand_in, open_at, right_answer, round_of }

with test_tabs

test "every fact that the reference needs is on the screen, and every name's kind is stated" {
  kind = each(Kind.all)

  // The last of these has every optional fact, and the others have whichever their seeds give.
  everything = kind.fields().map(field => Skill.find(field))
  seed = each(0..5)
  round = round_of(kind, seed, skills: if seed == 4 { everything } else { [] })
  tab = open_at(round)
  for part in round.source().parts() {
    expect tab.is_visible(css(".leaf .fact", text: part.fact.printed()))
    :name(name) = part.fact else continue
    stated = "{name.kind().label} {name.first} {name.kind().first_part} {name.second} "
    expect tab.texts(css(".slip li")).any(entry => entry.starts_with(stated))
  }
}

test "the contents page flags the chapter to cite, and no other" {
  round = round_of(:chapter, 1)
  tab = open_at(round)
  facts = round.source().parts().map(part => part.fact.printed())
  expect tab.count(css(".flag")) == 1
  expect tab.texts(css(".flag ~ .line")) == [facts[2], facts[0], facts[5]]
}

test "a year in the Ethiopian calendar says that it is" {
  round = round_of(:thesis, 1, skills: [:avoid(:ethiopian_year)])
  year = round.source().parts()[1].fact.printed().to_int() else panic("a year is a number")
  expect open_at(round).texts(css(".look-imprint .line")) == ["Sene {year - 8} E.C.", "June {year}"]
}

test "the keyboard can find out why a distraction didn't belong" {
  set_time_limit(120s)
  tab = open_at(round_of(:thesis, 1, skills: [:avoid(:deposit_year)]))
  hand_in(tab, "Half an answer")
  tab.press("shift+tab")
  wait(1s)
  expect tab.texts(css("[role=tooltip]"))
    == ["The stamp says when the library got its copy. Cite the year on the title page."]
}

test "whatever has a tooltip can take the focus, and a fact with none can't" {
  tab = open_at(round_of(each(Kind.all), 1))
  expect tab.count(css(".leaf [tabindex]")) == 0
  hand_in(tab, "Half an answer")
  expect tab.count(css("[data-tip]")) > 0
  expect tab.count(css("[data-tip]:not(button):not([tabindex='0'])")) == 0
}

test "every fact that a citation needs is on the screen, with the sentence and the counter" {
  round = round_of(each(Kind.all), each(0..3), task: :citation)
  tab = open_at(round)
  for part in round.source().parts() {
    expect tab.is_visible(css(".leaf .fact", text: part.fact.printed()))
  }

  [counter, sentence, page] = tab.texts(css(".inside .line")) else panic("the page has three lines")
  expect counter.contains(" of ") and sentence.ends_with(".")
  expect right_answer(tab).ends_with(", p. {page})")

  // The slip is the one that its reference has.
  expect round.source().names() == Round { ..round, task: :reference }.source().names()
  expect tab.count(css(".slip li")) == round.source().names().size
}
