import test_tabs { BrowserTab, css, open_tab }
import ../helpers {
  copied_link, enter_views, from_docket, lock_of, open_appeal, rows, settle_judge, view_of,
}

with test_tabs

fn settled_count(tab: BrowserTab) -> Int { tab.count(css(".view.settled")) }

fn results(tab: BrowserTab) -> List<Text> { rows(tab) + tab.texts(css(".verdict, .report")) }

test "a view is settled and unsettled by its lock or by S, and a screen reader says so" {
  tab = open_appeal("Marsh")
  name = "Gill on 2 Delivering in June broke it"
  tab.click("Settle {name}")
  expect tab.name_of(css(".view.settled")) == "{name}: No, settled"
  expect tab.attribute(lock_of(2, 3), "aria-pressed") == "true"
  tab.press_in(view_of(2, 3), "s")
  expect tab.name_of(view_of(2, 3)) == "{name}: No" and tab.is_focused(view_of(2, 3))
  tab.key_down("S")
  tab.key_repeat("S")
  tab.key_up("S")
  expect settled_count(tab) == 1
  tab.click(lock_of(2, 3))
  expect settled_count(tab) == 0
}

test "a judge, a point and everything are each one step, and change no count or opinion" {
  tab = open_tab("/")
  before = results(tab)
  expect tab.is_disabled("Unsettle all")
  point = "Settle every view on 2.1 The gangway was too dimly lit"
  castillo = "Settle every view of Castillo"
  steps = [(castillo, 6), (point, 10), (castillo, 4), (point, 5), (point, 0), (castillo, 6)]
  for (button, count) in steps {
    tab.click(button)
    expect settled_count(tab) == count and results(tab) == before
  }

  tab.click("Unsettle all")
  expect settled_count(tab) == 0
  for (_, count) in reverse steps {
    tab.click("Undo")
    expect settled_count(tab) == count
  }
}

test "a click or a key leaves a settled view alone and says why, and typing moves on" {
  tab = open_appeal("Marsh")
  for name in ["Gill", "Haddad"] { settle_judge(tab, name) }
  tab.click(view_of(2, 3))
  expect tab.texts(view_of(2, 3)) == ["No"]
  expect tab.has_text(css(".toast"), "That view is settled")
  enter_views(tab, view_of(1, 3), "nnyu")
  expect tab.texts(css(".view")) == ["Yes", "Yes", "No", "No", "No", "Yes"]
  expect tab.is_focused(view_of(3, 3))
}

test "an undecided view that's settled stays undecided" {
  tab = open_tab("/")
  enter_views(tab, view_of(5, 5), "sy")
  tab.click(view_of(5, 5))
  expect tab.texts(css(".view.settled")) == ["?"]
}

test "clearing leaves the settled views" {
  tab = open_appeal("Marsh")
  for name in ["Gill", "Haddad"] { settle_judge(tab, name) }
  tab.click("Parties and judges")
  tab.click("Clear all views")
  expect tab.is_disabled("Clear all views")
  tab.click("Views and counts")
  expect tab.texts(css(".view")) == ["?", "Yes", "No", "?", "No", "Yes"]
  expect settled_count(tab) == 4
}

test "on paper, just the settled views have a lock" {
  tab = open_appeal("Marsh")
  tab.click(lock_of(2, 3))
  tab.set_printing(true)
  expect tab.is_visible(lock_of(2, 3)) and not tab.is_visible(lock_of(2, 2))
  expect tab.has_text(css(".hint"), "A view with a closed lock is settled.")
}

fn expect_only_dunne_settled(tab: BrowserTab) {
  tab.click("Views and counts")
  expect tab.name_of(css(".view.settled"))
    == "Dunne on 3.3 It was buried in fine print: No, settled"
}

test "a mark follows its view through edits, a reload, a link, a file and a copy" {
  set_time_limit(120s)
  tab = open_tab("/")
  tab.click(lock_of(4, 7))
  tab.click("Parties and judges")
  tab.press_in("Move Dunne", "space")
  for key in ["up", "up", "up", "space"] { tab.press(key) }
  tab.click("Add a judge")
  tab.click("Edit the outline")
  tab.click(css("[role=treeitem]", showing: "buried in fine print"))
  for _ in 0..2 { tab.click("Move down") }
  expect_only_dunne_settled(tab)
  expect tab.texts(css(".judge-name"))[0] == "Dunne"

  tab.click("Edit the outline")
  tab.click("Add a part")
  tab.click("Views and counts")
  expect settled_count(tab) == 0
  tab.click("Edit the outline")
  tab.click("Delete")
  expect_only_dunne_settled(tab)
  tab.reload()
  expect_only_dunne_settled(tab)

  for button in ["Share", "Copy a link", "Save a file", "Close"] { tab.click(button) }
  expect_only_dunne_settled(open_tab(copied_link(tab), browser: "by link"))
  other = open_tab("/", browser: "by file")
  other.add_file("sent.json", "application/json", tab.downloads()[0].body)
  other.click("Share")
  other.type(css("input[type=file]"), "sent.json")
  expect_only_dunne_settled(other)

  from_docket(tab, "Make a copy")
  expect_only_dunne_settled(tab)
}
