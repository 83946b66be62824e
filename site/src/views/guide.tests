import test_tabs { BrowserTab, css, open_tab }

with test_tabs

test "the guide gives each name rule and an example of each kind, and the answer waits" {
  tab = open_tab("/")
  tab.type("Your reference", "Meron")
  tab.click("House style")
  expect tab.texts(css(".name")) == [
    "Almaz Getachew Lemma → Almaz Getachew",
    "Alice Mwangi → Mwangi, A.",
    "Chen Wei → Chen, W.",
    "Almaz Getachew Lemma → Almaz Getachew",
    "Alice Mwangi → Mwangi",
    "Chen Wei → Chen",
    "Almaz Getachew Lemma → Almaz",
    "Alice Mwangi → Mwangi",
    "Chen Wei → Chen",
    "Almaz Ayele (2001)",
    "Almaz Getachew (1994)",
    "Almaz Getachew (1999)",
    "Chen, W. (1999)",
    "Mwangi, A. (1999)",
  ]

  expect tab.texts(css(".reference")) == [
    "Almaz Getachew and Mwangi, A. (1999). City of Lions: Life on Seven Hills. 2nd edn. Accra: Baobab Press.",
    "Almaz Getachew (1999). “Shoeshine Economics”. In Chen, W. (ed.), City of Lions, pp. 15–32. Accra: Baobab Press.",
    "Almaz Getachew and Mwangi, A. (1999). “Shoeshine Economics”. Urban Africa, 10(6), pp. 15–32.",
    "Almaz Getachew (1999). City of Lions: Life on Seven Hills. MA thesis, Wollo University.",
    "(Almaz Getachew and Mwangi, 1999, p. 17)",
  ]

  expect tab.count(css(".reference [data-strand]")) == 0
  expect tab.count(css(".reference .words")) == 8 + 8 + 8 + 6 + 4
  expect tab.is_visible("Only if the source has one: second author, subtitle, edition.")
  tab.click("Drill")
  expect tab.value("Your reference") == "Meron"
}

fn skip_to_reference(tab: BrowserTab) {
  for _ in 0..3 { tab.click("Skip this one") }
}

test "the example under the answer follows the kind of source, and stays hidden once it's hidden" {
  tab = open_tab("/")
  expect tab.has_text(css(".reference"), " edn. ")
  skip_to_reference(tab)
  expect tab.has_text(css(".reference"), " thesis, ")
  tab.click("Hide the example")
  skip_to_reference(tab)
  expect tab.count(css(".reference")) == 0
  tab.click("Show an example")
  expect tab.count(css(".reference [data-label=Journal]")) == 1
}

test "the guide lists the month among what to pass over on a thesis" {
  tab = open_tab("/")
  tab.click("House style")
  expect tab.is_visible(
    "Pass over: advisor, Ethiopian calendar year, library’s stamp, department, earlier degree, month."
  )
}

test "the guide starts a citation, and asks before it drops a half-written answer" {
  tab = open_tab("/")
  tab.type("Your reference", "Meron")
  tab.click("House style")
  tab.click("Start a citation")
  tab.press("escape")
  tab.click("Drill")
  expect tab.value("Your reference") == "Meron"

  tab.click("House style")
  tab.click("Start a citation")
  tab.click("Drop it and practise")
  expect tab.is_visible("Cite this chapter in the text") and tab.is_focused("Your citation")
  expect tab.value("Your citation") == ""
  expect tab.texts(css(".reference")) == ["(Almaz Getachew and Mwangi, 1999, p. 17)"]
}
