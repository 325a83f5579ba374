import test_tabs { BrowserTab, css, open_tab }
import ../helpers { enter_views, from_docket, open_example, settle_judge, view_of, winners }

with test_tabs

fn cards(tab: BrowserTab) -> List<Text> { tab.texts(css(".suggestion :is(h3, li, small)")) }

test "each count has its fewest changes, and says what would follow" {
  tab = open_tab("/")
  expect cards(tab) == [
    "1 view would give Okafor the count by judge",
    "Castillo moves to yes on 2.1, “The gangway was too dimly lit”",
    "The counts would then agree.",
    "1 view would give Harbor Ferries the count by issue",
    "Abara moves to no on 2.1, “The gangway was too dimly lit”",
    "The counts would then agree.",
  ]
}

test "applying a suggestion reverses its count, and marks the view that changed" {
  tab = open_tab("/")
  tab.click("Apply for Okafor, judge by judge")
  expect winners(tab) == ["Okafor wins", "Okafor wins"]
  expect tab.attribute(css(".view.changed"), "id") == "view-3-4"
  tab.click("Apply for Harbor Ferries, issue by issue")
  expect winners(tab)[1] == "Harbor Ferries wins"
  tab.click("Undo")
  expect tab.count(css(".view.changed")) == 0
}

test "a double click applies a suggestion once" {
  tab = open_tab("/")
  tab.double_click("Apply for Okafor, judge by judge")
  expect winners(tab) == ["Okafor wins", "Okafor wins"]
}

test "pointing at a suggestion marks its views in the table" {
  tab = open_tab("/")
  tab.hover(css(".to-by_issue"))
  expect tab.attribute(css(".view.marked"), "id") == "view-1-4"
  tab.hover(css("h1"))
  expect tab.count(css(".view.marked")) == 0
}

test "each of an open count's two suggestions marks its own views" {
  tab = open_tab("/")
  enter_views(tab, view_of(3, 4), "u")
  tab.focus("Apply for Okafor, judge by judge")
  expect tab.attribute(css(".view.marked"), "id") == "view-3-4"
  tab.focus("Apply for Harbor Ferries, judge by judge")
  expect tab.attribute(css(".view.marked"), "id") == "view-1-2"
}

test "an open count can be settled for either side" {
  tab = open_tab("/")
  enter_views(tab, view_of(1, 4), "u")
  expect tab.texts(css(".to-by_issue h3")) == [
    "1 view would give Okafor the count by issue",
    "1 view would give Harbor Ferries the count by issue",
  ]
  tab.click("Apply for Okafor, issue by issue")
  expect winners(tab)[1] == "Okafor wins"
}

test "several changes are listed judge by judge" {
  tab = open_tab("/")
  enter_views(tab, view_of(1, 2), "nnnnnnnnnnnn")
  expect tab.texts(css(".to-by_judge :is(h3, li)")) == [
    "5 views would give Okafor the count by judge",
    "Castillo moves to yes on 2.1, “The gangway was too dimly lit”",
    "Dunne moves to yes on 2.1 and 3.1",
    "Eze moves to yes on 1 and 3.2",
  ]
}

test "counts that agree can be split" {
  tab = open_tab("/")
  expect not tab.is_visible("Split the counts")
  enter_views(tab, view_of(3, 4), "y")
  expect winners(tab) == ["Okafor wins", "Okafor wins"]
  tab.click("Split the counts")
  expect winners(tab) == ["Harbor Ferries wins", "Okafor wins"]
  expect tab.is_visible("Changed 1 view to split the counts.")
    and tab.count(css(".view.changed")) == 1
}

test "a suggestion warns when it would split the counts, or leave the other one open" {
  tab = open_tab("/")
  from_docket(tab, "Vance")
  expect tab.texts(css(".to-by_judge small")) == ["The counts would then split."]
  tab.click("Apply for City of Alder, judge by judge")
  expect winners(tab) == ["City of Alder wins", "Vance wins"]

  from_docket(tab, "Marsh")
  enter_views(tab, view_of(3, 2), "u")
  expect winners(tab) == ["No winner", "Marsh wins"]

  // With Haddad undecided on it, Ferro's change would leave the first point at 1–1.
  expect cards(tab)[3..6] == [
    "1 view would give Lindqvist the count by judge",
    "Ferro moves to no on 1, “Their emails formed a contract”",
    "The other count would be open.",
  ]
}

test "a card says when the settled views keep its side from the count, and has no Apply" {
  tab = open_example("Marsh")
  for name in ["Gill", "Haddad"] { settle_judge(tab, name) }
  expect tab.texts(css(".to-by_judge")) == ["The settled views keep Marsh from the count by judge"]
  expect tab.count(css(".to-by_judge button")) == 0
  tab.click("Apply for Lindqvist, issue by issue")
  expect tab.attribute(css(".view.changed"), "id") == "view-1-2"
}
