import test_tabs { BrowserTab, css, open_tab }
import ../helpers { enter_views, open_appeal, settle_judge, view_of, winners }

with test_tabs

fn offer(tab: BrowserTab) -> List<Text> { tab.texts(css(".split-offer")) }

test "counts that agree can be split" {
  tab = open_tab("/")
  expect not tab.is_visible("Split the counts")
  enter_views(tab, view_of(3, 4), "y")
  expect winners(tab) == ["Okafor wins", "Okafor wins"]
  tab.click("Split the counts")
  expect winners(tab) == ["Harbor Ferries wins", "Okafor wins"]
  expect tab.is_visible("Changed 1 view to split the counts.")
    and tab.count(css(".view.changed")) == 1
}

test "a split leaves a conceded point alone" {
  tab = open_appeal("Vance")
  tab.click("Settle every view on 1 Vance has standing to challenge it")
  conceded = tab.texts(css(".view.settled"))
  tab.click("Split the counts")
  expect tab.is_visible("The counts split") and tab.texts(css(".view.settled")) == conceded
}

test "on a large bench, a search that finds no split changes nothing and says only that" {
  tab = open_appeal("Vance")
  for name in ["Ito", "Joshi", "Kerr", "Lund", "Moss"] { settle_judge(tab, name) }
  before = tab.texts(css(".view"))
  tab.click("Split the counts")
  expect tab.is_visible("No split was found.") and tab.texts(css(".view")) == before
  tab.click("Undo")
  expect tab.count(css(".view.settled")) == 16
}

test "a small appeal is split by the fewest unsettled views, or the page says that none would" {
  tab = open_appeal("Marsh")
  enter_views(tab, view_of(1, 2), "ynynnn")
  tab.click("Split the counts")
  expect tab.is_visible("The counts split") and tab.count(css(".view.changed")) == 2
  tab.click("Undo")

  settle_judge(tab, "Ferro")
  tab.click("Split the counts")
  expect tab.texts(css(".view")) == ["Yes", "Yes", "No", "No", "Yes", "Yes"]
  for _ in 0..2 { tab.click("Undo") }

  settle_judge(tab, "Haddad")
  expect offer(tab) == ["The settled views leave no split."]
}

test "the settled views aren't blamed where no views could split the counts" {
  tab = open_appeal("Marsh")
  settle_judge(tab, "Ferro")
  for button in ["Parties and judges", "Remove Gill", "Views and counts"] { tab.click(button) }
  expect offer(tab) == ["No views can split the counts here. That takes at least three judges."]
}
