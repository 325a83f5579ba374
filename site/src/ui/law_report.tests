import test_tabs { BrowserTab, css, open_tab }
import ../helpers { enter_views, open_appeal, view_of, winners }

with test_tabs

fn bylines(tab: BrowserTab) -> List<Text> { tab.texts(css(".opinion :is(h3, p)")) }

test "a split bench has no majority opinion" {
  tab = open_tab("/")
  expect tab.is_visible("No line of reasoning commands a majority")
  expect bylines(tab) == [
    "Pieced together by issue",
    "Each of these has its own majority for Okafor, but only Abara would sign them all.",
    "Plurality opinion",
    "Castillo and Dunne, for Harbor Ferries",
    "Concurrence",
    "Eze, for Harbor Ferries",
    "Dissent",
    "Abara, for Okafor",
    "Dissent",
    "Brandt, for Okafor",
  ]
  expect tab.texts(css(".opinion-plurality li")) == [
    "Rejects 2.1 The gangway was too dimly lit",
    "Rejects 2.2 The crew should have warned of the swell",
  ]
  expect tab.count(css(".opinion-plurality .joins")) == 2
  expect tab.count(css(".opinion-plurality .joins:is(:nth-child(3), :nth-child(4))")) == 2
  expect tab.texts(css(".patchwork li")) == [
    "Accepts 1 The ferry line owed her a duty of care",
    "Accepts 2.1 The gangway was too dimly lit",
    "Accepts 3.1 It was buried in fine print",
    "Accepts 3.2 She had no other way to cross",
  ]
}

test "reasoning can be pieced together that no judge holds" {
  tab = open_tab("/")
  enter_views(tab, view_of(1, 7), "n")
  expect bylines(tab)[..2] == [
    "Pieced together by issue",
    "Each of these has its own majority for Okafor, but no judge holds them all.",
  ]
  expect tab.count(css(".patchwork li")) == 4 and tab.count(css(".patchwork .joins")) == 0
  expect tab.name_of(css(".patchwork .seats")) == "0 of 5"
}

test "a pieced-together ground has a majority without the undecided" {
  tab = open_tab("/")
  enter_views(tab, view_of(1, 5), "u")
  expect tab.texts(css(".patchwork li")) == [
    "Accepts 1 The ferry line owed her a duty of care",
    "Accepts 2.1 The gangway was too dimly lit",
    "Accepts 3.1 It was buried in fine print",
    "Accepts 3.2 She had no other way to cross",
  ]
}

test "a third judge on the same ground makes it the majority's" {
  tab = open_tab("/")
  enter_views(tab, view_of(1, 4), "n")
  expect tab.is_visible("Reasoning for Harbor Ferries commands a majority")
  expect bylines(tab) == [
    "Majority opinion",
    "Abara, Castillo and Dunne, for Harbor Ferries",
    "Concurrence",
    "Eze, for Harbor Ferries",
    "Dissent",
    "Brandt, for Okafor",
  ]
}

test "a judge whose views leave the appeal open joins no opinion" {
  tab = open_tab("/")
  expect tab.count(css(".silent")) == 0
  enter_views(tab, view_of(3, 4), "u")
  expect tab.texts(css(".silent")) == ["Too undecided to join an opinion: Castillo."]
  expect not tab.has_text(css(".opinions"), "Castillo")
}

test "both counts can agree without any reasoning that commands a majority" {
  tab = open_tab("/")
  enter_views(tab, view_of(3, 5), "y")
  expect winners(tab) == ["Okafor wins", "Okafor wins"]
  expect tab.is_visible("No line of reasoning commands a majority")
  expect tab.count(css(".opinion-majority")) == 0 and tab.count(css(".patchwork")) == 1
}

test "the headline can name the appellant, and says how many judges that takes" {
  tab = open_appeal("Vance")
  expect tab.is_visible("Reasoning for Vance commands a majority")
  expect tab.has_text(css(".report > header p"), "the same 5 of 9 judges hold")
  expect bylines(tab)[..2] == ["Majority opinion", "Ito, Joshi, Kerr, Lund and Moss, for Vance"]
  expect tab.name_of(css(".opinion-majority .seats")) == "5 of 9"
}

test "with no winner by judge, opinions are separate, and the respondent's can be pieced together" {
  tab = open_appeal("Marsh")
  tab.click("Edit the outline")
  tab.type(css("#rule"), "Any one of its parts")
  tab.click("Views and counts")
  enter_views(tab, view_of(1, 2), "nnynnu")
  expect winners(tab) == ["No winner", "Lindqvist wins"]
  expect bylines(tab) == [
    "Pieced together by issue",
    "Each of these has its own majority for Lindqvist, but only Ferro would sign them all.",
    "Separate opinion",
    "Ferro, for Lindqvist",
    "Separate opinion",
    "Gill, for Marsh",
  ]
}
