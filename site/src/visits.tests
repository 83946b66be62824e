// Helpers for page tests.
import json
import test_tabs { BrowserTab, css, open_blank_tab }
import ./drill/drill { Drill, Round }
import ./filing/reasons { describe }
import ./house/style { Kind, write }
import ./sources/skills { Skill, Task }

// The first book is the same for everyone. Its back page says "Reprinted 2014".
pub const first_answer =
  "Meron Desta and Birtukan Gemechu (2012). Many Tongues, One Market. Uppsala: Wanza Books."

pub fn hand_in(tab: BrowserTab, answer: Str) {
  tab.type(css("#answer"), answer)
  tab.click("Mark it")
}

pub fn saved_drill(tab: BrowserTab) -> Drill {
  json.decode<Drill>(tab.stored(:local, "drill") else panic("nothing is saved"))
}

// The right answer for whatever source is on the desk.
pub fn right_answer(tab: BrowserTab) -> Text { write(saved_drill(tab).round.source().parts()) }

// Hands in the right answer, whatever the task is.
pub fn answer_rightly(tab: BrowserTab) {
  round = saved_drill(tab).round
  if round.task != :filing { return hand_in(tab, right_answer(tab)) }
  tab.click(describe(round.filing(), round.filing().right_gap()))
  tab.click("Mark it")
}

pub fn round_of(kind: Kind, seed: Int, skills: [Skill] = [], task: Task = :reference) -> Round {
  Round { kind, skills, seed, purpose: :fresh, task }
}

// Opens the page with the given source on the desk.
pub fn open_at(round: Round) -> BrowserTab {
  tab = open_blank_tab()
  tab.store(:local, "drill", json.encode(Drill { round }))
  tab.visit("/")
  tab
}
