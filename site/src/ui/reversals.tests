import test_tabs { BrowserTab, css, open_tab }
import ../examples
import ../helpers {
  enter_views, from_docket, link_to, open_appeal, save_elsewhere, settle_judge, view_of, winners,
}
import ../rules/appeal { Judge }
import ../rules/outline { Issue }

with test_tabs

fn card_lines(tab: BrowserTab) -> List<Text> { tab.texts(css(".suggestion :is(h3, li, small)")) }

test "each count has its fewest changes, and says what would follow" {
  tab = open_tab("/")
  expect card_lines(tab) == [
    "1 view would give Okafor the count by judge",
    "Castillo moves to yes on 2.1, “The gangway was too dimly lit”",
    "The counts would then agree.",
    "1 view would give Harbor Ferries the count by issue",
    "Abara moves to no on 2.1, “The gangway was too dimly lit”",
    "The counts would then agree.",
  ]
}

test "applying a suggestion reverses its count, and highlights the view that changed" {
  tab = open_tab("/")
  tab.click("Apply for Okafor, judge by judge")
  expect winners(tab) == ["Okafor wins", "Okafor wins"]
  expect tab.attribute(css(".view.changed"), "id") == "view-3-4"
  tab.click("Apply for Harbor Ferries, issue by issue")
  expect winners(tab)[1] == "Harbor Ferries wins"
  tab.click("Undo")
  expect tab.count(css(".view.changed")) == 0
}

test "a double click applies a suggestion once" {
  tab = open_tab("/")
  tab.double_click("Apply for Okafor, judge by judge")
  expect winners(tab) == ["Okafor wins", "Okafor wins"]
}

test "pointing at a suggestion rings its views in the table" {
  tab = open_tab("/")
  tab.hover(css(".to-by_issue"))
  expect tab.attribute(css(".view.pointed-at"), "id") == "view-1-4"
  tab.hover(css("h1"))
  expect tab.count(css(".view.pointed-at")) == 0
}

test "each of an open count's two suggestions points at its own views" {
  tab = open_tab("/")
  enter_views(tab, view_of(3, 4), "u")
  tab.focus("Apply for Okafor, judge by judge")
  expect tab.attribute(css(".view.pointed-at"), "id") == "view-3-4"
  tab.focus("Apply for Harbor Ferries, judge by judge")
  expect tab.attribute(css(".view.pointed-at"), "id") == "view-1-2"
}

test "a card that turns to the other side keeps the focus, and points at its new views" {
  tab = open_tab("/")
  tab.click("Apply for Okafor, judge by judge")
  tab.focus("Share")
  tab.focus("Apply for Harbor Ferries, judge by judge")
  tab.press("ctrl+z")
  expect tab.is_focused("Apply for Okafor, judge by judge")
  expect tab.attribute(css(".view.pointed-at"), "id") == "view-3-4"
}

test "an open count has a suggestion for each side, and Apply gives it a winner" {
  tab = open_tab("/")
  enter_views(tab, view_of(1, 4), "u")
  expect tab.texts(css(".to-by_issue h3")) == [
    "1 view would give Okafor the count by issue",
    "1 view would give Harbor Ferries the count by issue",
  ]
  tab.click("Apply for Okafor, issue by issue")
  expect winners(tab)[1] == "Okafor wins"
}

test "several changes are listed judge by judge" {
  tab = open_tab("/")
  enter_views(tab, view_of(1, 2), "nnnnnnnnnnnn")
  expect tab.texts(css(".to-by_judge :is(h3, li)")) == [
    "5 views would give Okafor the count by judge",
    "Castillo moves to yes on 2.1, “The gangway was too dimly lit”",
    "Dunne moves to yes on 2.1 and 3.1",
    "Eze moves to yes on 1 and 3.2",
  ]
}

test "a suggestion warns when it would split the counts, or leave the other one open" {
  tab = open_appeal("Vance")
  expect tab.texts(css(".to-by_judge small")) == ["The counts would then split."]
  tab.click("Apply for City of Alder, judge by judge")
  expect winners(tab) == ["City of Alder wins", "Vance wins"]

  from_docket(tab, "Marsh")
  enter_views(tab, view_of(3, 2), "u")
  expect winners(tab) == ["No winner", "Marsh wins"]

  // With Haddad undecided on it, Ferro's change would leave the first point at 1–1.
  expect card_lines(tab)[3..6] == [
    "1 view would give Lindqvist the count by judge",
    "Ferro moves to no on 1, “Their emails formed a contract”",
    "The other count would be open.",
  ]
}

test "a card says when the settled views keep its side from the count, and has no Apply" {
  tab = open_appeal("Marsh")
  for name in ["Gill", "Haddad"] { settle_judge(tab, name) }
  expect tab.texts(css(".to-by_judge")) == ["The settled views keep Marsh from the count by judge"]
  expect tab.count(css(".to-by_judge button")) == 0
  expect ways(tab, ".to-by_issue") == ["Ferro no on 1", "Ferro no on 2"]
  tab.click("Apply for Lindqvist, issue by issue")
  expect tab.attribute(css(".view.changed"), "id") == "view-1-2"
}

fn another_way(tab: BrowserTab, card: Str) { tab.click(css("{card} .ways button")) }

fn counters(tab: BrowserTab) -> List<Text> { tab.texts(css(".ways span")) }

// The way that a card shows, as in "Dunne yes on 2.1 and 3.1".
fn way_shown(tab: BrowserTab, card: Str) -> Text {
  tab.texts(css("{card} li")).map(line => line.cut(',').0.replace(" moves to", "")).join("; ")
}

// Steps all the way round a card, and returns its ways in alphabetical order.
fn ways(tab: BrowserTab, card: Str) -> List<Text> {
  total = tab.texts(css("{card} .ways span"))[0].replace("Way 1 of ", "")
  var seen = List<Text>()
  for number in 1..=(total.replace("+", "").to_int() else panic("it starts on way 1")) {
    expect tab.texts(css("{card} .ways span")) == ["Way {number} of {total}"]
    seen.push(way_shown(tab, card))
    another_way(tab, card)
  }

  expect way_shown(tab, card) == seen[0] and Set.of(seen).size == seen.size
  seen.sorted()
}

test "Another way goes round the equally small sets, and Apply takes the one that's shown" {
  tab = open_tab("/")
  expect ways(tab, ".to-by_judge") == ["Castillo yes on 2.1", "Castillo yes on 2.2"]
  expect ways(tab, ".to-by_issue") == [
    "Abara no on 2.1", "Abara no on 3.2", "Brandt no on 2.1", "Castillo no on 3.2",
    "Dunne no on 3.2", "Eze no on 2.1",
  ]
  expect tab.is_disabled("Undo")
  for _ in 0..5 { tab.click("Another way for Harbor Ferries, issue by issue") }
  expect counters(tab) == ["Way 1 of 2", "Way 6 of 6"]
  expect way_shown(tab, ".to-by_issue") == "Dunne no on 3.2"
  expect tab.attribute(css(".view.pointed-at"), "id") == "view-4-8"
  tab.click("Apply for Harbor Ferries, issue by issue")
  expect tab.attribute(css(".view.changed"), "id") == "view-4-8"
  expect winners(tab) == ["Harbor Ferries wins", "Harbor Ferries wins"]
}

test "settling a judge leaves the ways that don't need them" {
  tab = open_tab("/")
  settle_judge(tab, "Castillo")
  expect tab.is_visible("2 views would give Okafor the count by judge")
  expect ways(tab, ".to-by_judge") == [
    "Dunne yes on 2.1 and 3.1",
    "Dunne yes on 2.1 and 3.3",
    "Dunne yes on 2.2 and 3.1",
    "Dunne yes on 2.2 and 3.3",
    "Eze yes on 1 and 3.2",
    "Eze yes on 1 and 3.3",
  ]
  expect ways(tab, ".to-by_issue").size == 5
  tab.click("Undo")
  expect counters(tab) == ["Way 1 of 2", "Way 1 of 6"] and tab.is_disabled("Undo")
}

test "above 20 ways a card offers 20, and a conceded point is in none of them" {
  set_time_limit(120s)
  tab = open_appeal("Vance")
  sizes: List<Text> = [
    "2 views would give City of Alder the count by judge",
    "2 views would give City of Alder the count by issue",
  ]
  expect tab.texts(css(".suggestion h3")) == sizes
  expect counters(tab) == ["Way 1 of 20+", "Way 1 of 15"] and ways(tab, ".to-by_judge").size == 20
  tab.click("Settle every view on 1 Vance has standing to challenge it")
  expect tab.texts(css(".suggestion h3")) == sizes
  expect counters(tab) == ["Way 1 of 18", "Way 1 of 15"]
  expect ways(tab, ".to-by_judge").all(way => not way.contains("on 1"))
}

test "a settled undecided view is in no way, and the line on the counts follows the way" {
  tab = open_appeal("Marsh")
  enter_views(tab, view_of(2, 3), "u")
  tab.press_in(view_of(2, 3), "s")
  expect winners(tab) == ["No winner", "Marsh wins"]
  expect tab.texts(css(".split-offer")) == ["The settled views leave no split."]
  expect way_shown(tab, ".to-by_judge.for-yes") == "Haddad yes on 1"
  expect tab.count(css(".to-by_judge.for-yes .ways")) == 0

  card = ".to-by_judge.for-no"
  expect ways(tab, card) == ["Ferro no on 1", "Ferro no on 2", "Gill no on 1"]
  var lines = List<Text>()
  for _ in 0..3 {
    lines.extend(tab.texts(css("{card} small")))
    another_way(tab, card)
  }

  expect lines == [
    "The counts would then agree.",
    "The other count would be open.",
    "The counts would then agree.",
  ]
}

type Change = view | mark | undo | redo | party | other_tab | other_appeal

test "any change to the appeal returns to way 1" {
  tab = open_tab("/")
  for change in Change.all {
    another_way(tab, ".to-by_issue")
    expect counters(tab)[1] == "Way 2 of 6"
    match change {
      :view => tab.click(view_of(5, 5))
      :mark => tab.press_in(view_of(4, 9), "s")
      :undo => tab.click("Undo")
      :redo => tab.click("Redo")
      :party => {
        tab.click("Parties and judges")
        tab.type(css("#appellant"), "Ng")
        tab.click("Undo")
        tab.click("Views and counts")
      }
      :other_tab => for id in [0, 1] { save_elsewhere(tab, id, examples.ferry()) }
      :other_appeal => {
        tab.click("Appeals")
        tab.click(css("[role=menuitemradio]:nth-child(2)"))
      }
    }

    expect counters(tab)[1] == "Way 1 of 6"
  }
}

test "nine undecided judges on 99 points have many ways, until five of them are settled" {
  set_time_limit(240s)
  parts = List.filled_by(99, at => Issue { id: at + 2, title: "" })
  outline = Issue { id: 1, title: "", rule: :at_least(50), parts }
  bench = List.filled_by(9, seat => Judge { id: seat + 1, name: "" })
  tab = open_tab(link_to(Appeal { ..Appeal.blank(), outline, bench }))
  expect tab.texts(css(".suggestion h3 b:first-child")) == List<Text>.filled(4, "250 views")
  expect counters(tab) == List<Text>.filled(4, "Way 1 of 20+")
  for seat in 1..=5 { tab.click(css(".tally th:nth-child({seat + 1}) .lock")) }
  expect tab.texts(css(".suggestion")) == [
    "The settled views keep Appellant from the count by judge",
    "The settled views keep Respondent from the count by judge",
    "The settled views keep Appellant from the count by issue",
    "The settled views keep Respondent from the count by issue",
  ]
}
