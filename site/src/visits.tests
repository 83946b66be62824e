// Helpers for page tests.
import json
import test_tabs { BrowserTab, open_blank_tab }
import ./drill/drill { Drill, Round }
import ./house/style { Kind }
import ./sources/skills { Skill }

pub fn round_of(kind: Kind, seed: Int, skills: [Skill] = []) -> Round {
  Round { kind, skills, seed, purpose: :fresh }
}

// Opens the page with the given source on the desk.
pub fn open_at(round: Round) -> BrowserTab {
  tab = open_blank_tab()
  tab.store(:local, "drill", json.encode(Drill { round }))
  tab.visit("/")
  tab
}
