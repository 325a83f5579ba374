import test_tabs { css, open_tab }
import ../helpers { case_name, enter_views, from_docket, open_appeal, rows, view_of, winners }

with test_tabs

test "a new appeal is named, argued and split from nothing" {
  tab = open_tab("/")
  from_docket(tab, "New appeal")
  expect tab.is_focused(css("#appellant"))
  tab.type(css("#appellant"), "Ng")
  tab.type(css("#respondent"), "Ruiz")
  tab.type("Facts", "A fence moved.")
  tab.type("Name of judge 2", "Sato")
  expect case_name(tab) == "Ng v. Ruiz" and tab.texts(css("hgroup p")) == ["A fence moved."]

  tab.click("Views and counts")
  expect tab.texts(css(".judge-name")) == ["Judge 1", "Sato", "Judge 3"]
  enter_views(tab, view_of(1, 2), "yyynny")
  expect winners(tab) == ["Ruiz wins", "Ng wins"]
}

test "parties or judges with the same name can be told apart" {
  tab = open_appeal("Marsh", stage: :bench)
  tab.type(css("#respondent"), "Marsh")
  tab.type("Name of judge 3", "Gill")
  tab.click("Views and counts")
  expect case_name(tab) == "Marsh v. Marsh"
  expect winners(tab) == ["Marsh (respondent) wins", "Marsh (appellant) wins"]
  expect tab.texts(css(".to-by_judge li b")) == ["Gill (seat 2)"]
  from_docket(tab, "Make a copy")
  expect case_name(tab) == "Marsh v. Marsh (copy)"
}

test "a new judge is undecided, and raises the majority" {
  tab = open_appeal("Marsh", stage: :bench)
  tab.click("Add a judge")
  expect tab.is_focused("Name of judge 4")
  expect tab.texts(css(".seats-note"))
    == ["A majority is 3 of 4. An even bench can tie, and then nobody wins."]
  expect winners(tab) == ["No winner", "No winner"]
}

test "a judge leaves with their views, and a double click removes only one" {
  tab = open_appeal("Marsh", stage: :bench)
  tab.double_click("Remove Ferro")
  tab.click("Views and counts")
  expect rows(tab)[0] == "1 Their emails formed a contract Yes No Open 1–1 Open 1–1"
  expect tab.has_text(css(".split-offer"), "at least three judges")
}

test "a bench has from one to nine judges" {
  tab = open_appeal("Vance", stage: :bench)
  expect tab.is_disabled("Add a judge")
  from_docket(tab, "Marsh")
  tab.click("Remove Ferro")
  tab.click("Remove Gill")
  expect tab.is_disabled("Remove Haddad")
}

test "a judge who changes seats keeps their views" {
  tab = open_appeal("Marsh", stage: :bench)
  tab.press_in("Move Haddad", "space")
  for key in ["up", "up", "space"] { tab.press(key) }
  tab.click("Views and counts")
  expect tab.texts(css(".judge-name")) == ["Haddad", "Ferro", "Gill"]
  expect rows(tab)[0] == "1 Their emails formed a contract No Yes Yes Yes 2–1 Yes 2–1"
}

test "clearing the views leaves no winner and no opinion, until it's undone" {
  tab = open_appeal("Okafor", stage: :bench)
  tab.click("Clear all views")
  tab.click("Views and counts")
  expect winners(tab) == ["No winner", "No winner"] and tab.count(css(".opinion")) == 0
  tab.click("Undo")
  expect winners(tab) == ["Harbor Ferries wins", "Okafor wins"] and tab.count(css(".opinion")) == 5
}
