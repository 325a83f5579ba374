import random
import test_tabs { BrowserTab, css, open_tab, role }
import ../helpers { enter_views, link_to, open_appeal, rows, said, view_of, winners }
import ../rules/appeal { Appeal }
import ../rules/helpers as problems

with test_tabs

const wording_field = "#wording"

fn issues(tab: BrowserTab) -> List<Text> { tab.texts(role(:treeitem)) }

fn issue(words: Str) -> Text { css("[role=treeitem]", showing: words) }

test "an outline is typed in with Enter between the points" {
  tab = open_appeal("Marsh", stage: :outline)
  tab.click(issue("Their emails"))
  tab.press_in(css(wording_field), "enter")
  expect tab.is_focused(css(wording_field)) and tab.value(css(wording_field)) == ""
  tab.type(css(wording_field), "It was in writing")
  expect issues(tab)
    == ["1 Their emails formed a contract", "2 It was in writing", "3 Delivering in June broke it"]

  // Nobody has a view of the new point yet, so the count that needed it is open.
  expect winners(tab) == ["Lindqvist wins", "No winner"]
  tab.click("Views and counts")
  expect rows(tab)[1] == "2 It was in writing ? ? ? Open 0–0 Open 0–0"
}

test "a run of typing is undone in one step" {
  tab = open_appeal("Marsh", stage: :outline)
  tab.type(css(wording_field), "Marsh recovers")
  tab.click("Undo")
  expect tab.value(css(wording_field)) == "Lindqvist is liable" and tab.is_disabled("Undo")
}

test "changing what a heading needs changes both counts" {
  tab = open_appeal("Okafor", stage: :outline)
  tab.click(issue("The waiver"))
  expect tab.value(css("#rule")) == "2"
  tab.type(css("#rule"), "All of its parts")
  expect winners(tab) == ["Harbor Ferries wins", "Harbor Ferries wins"]
  tab.click(css("button.whole"))
  tab.type(css("#rule"), "Any one of its parts")
  expect winners(tab) == ["Okafor wins", "Okafor wins"]
  tab.type(css("#rule"), "At least 3 of its 3 parts")
  expect winners(tab) == ["Harbor Ferries wins", "Harbor Ferries wins"]
}

test "deleting a heading takes its parts, and Undo brings back their views" {
  tab = open_appeal("Okafor", stage: :outline)
  tab.click(issue("It breached"))
  tab.click("Delete")
  expect issues(tab).size == 5 and winners(tab) == ["Okafor wins", "Okafor wins"]
  tab.click("Undo")
  expect issues(tab).size == 8 and winners(tab) == ["Harbor Ferries wins", "Okafor wins"]
}

test "a heading that's left with too few parts needs all of them" {
  tab = open_appeal("Okafor", stage: :outline)
  for words in ["fine print", "no other way"] {
    tab.click(issue(words))
    tab.click("Delete")
  }

  tab.click(issue("The waiver"))
  expect tab.value(css("#rule")) == "2" and tab.has_text(issue("The waiver"), "Needs its one part")
}

test "a heading that's short of parts keeps its number, and says so, until it's told to need all" {
  tab = open_appeal("Okafor", stage: :outline)
  for words in ["fine print", "no other way"] {
    tab.click(issue(words))
    tab.click("Delete")
  }

  tab.click(issue("The waiver"))
  expect tab.has_text(css("#rule"), "At least 2, or all while it has fewer")
  tab.click("Add a part")
  tab.click("Add a point after")
  expect tab.has_text(issue("The waiver"), "Needs 2 of 3")

  for _ in 0..2 { tab.click("Undo") }
  tab.click(issue("The waiver"))
  tab.type(css("#rule"), "All of its parts")
  tab.click("Add a part")
  tab.click("Add a point after")
  expect tab.has_text(issue("The waiver"), "Needs all 3")
}

test "the buttons move an issue in every direction that it can go" {
  tab = open_appeal("Marsh", stage: :outline)
  tab.click(issue("Delivering"))
  expect tab.is_disabled("Move down") and tab.is_disabled("Move out of its heading")
  tab.click("Make it a part of the one above")
  expect issues(tab)[1] == "1.1 Delivering in June broke it"
  tab.click("Move out of its heading")
  tab.click("Move up")
  expect issues(tab) == ["1 Delivering in June broke it", "2 Their emails formed a contract"]
  expect winners(tab) == ["Lindqvist wins", "Marsh wins"]
}

test "an issue is dragged onto another to become its part" {
  tab = open_appeal("Okafor", stage: :outline)
  tab.drag(issue("public policy"), issue("It breached"))
  expect issues(tab)[4] == "2.3 It offends public policy"
}

test "an appeal can be cut down to one point, and built up again" {
  tab = open_appeal("Marsh", stage: :outline)
  for words in ["Their emails", "Delivering"] {
    tab.click(issue(words))
    tab.click("Delete")
  }

  tab.click("Views and counts")
  expect rows(tab) == ["Lindqvist is liable ? ? ? Open 0–0 Open 0–0"]
  expect tab.has_text(css(".split-offer"), "has to rest on more points")
  tab.click("Apply for Marsh, judge by judge")
  expect winners(tab) == ["Marsh wins", "Marsh wins"]
  tab.click("Edit the outline")
  tab.click("Add a part")
  expect issues(tab) == ["1 Untitled issue"]
}

test "nesting too deep is refused with a reason" {
  tab = open_appeal("Marsh", stage: :outline)
  for _ in 0..9 { tab.click("Add a part") }
  expect issues(tab).size == 10
  expect tab.is_visible("An outline can have 100 issues, nested 8 deep.")
}

test "a 101st issue is refused with a reason, and leaves nothing to undo" {
  set_time_limit(120s)
  parts = List.filled_by(99, at => problems.point(at + 2))
  tab = open_tab(link_to(Appeal { ..Appeal.blank(), outline: problems.heading(1, :all, parts) }))
  tab.click("Edit the outline")
  tab.click("Add a part")
  expect said(tab) == "An outline can have 100 issues, nested 8 deep."
  expect tab.is_disabled("Undo")
  tab.click("Views and counts")
  expect tab.count(css(".issue-number")) == 99
}

test "Enter goes on to a point that has no words yet, before it adds another" {
  tab = open_appeal("New appeal", stage: :outline)
  for words in ["Ng wins", "First", "Second"] {
    tab.type(css(wording_field), words)
    tab.press("enter")
  }

  expect issues(tab) == ["1 First", "2 Second", "3 Untitled issue"]
}

fn selected_name(tab: BrowserTab) -> Text { tab.texts(css("form h2")).join("") }

test "Enter stays under the heading that's being filled in" {
  tab = open_appeal("New appeal", stage: :outline)
  tab.press_in(css(wording_field), "enter")
  tab.type(css(wording_field), "Negligence")
  tab.click("Add a part")
  for words in ["Duty", "Breach"] {
    tab.type(css(wording_field), words)
    tab.press("enter")
  }

  tab.type(css(wording_field), "Harm")
  expect issues(tab)
    == ["1 Negligence Needs all 3", "1.1 Duty", "1.2 Breach", "1.3 Harm", "2 Untitled issue"]

  tab.click(issue("Negligence"))
  tab.type(css("#rule"), "Any one of its parts")
  tab.click("Views and counts")
  enter_views(tab, view_of(1, 4), "ynny".repeat(3))
  expect winners(tab) == ["Appellant wins", "Appellant wins"]
  expect rows(tab)[5] == "The appeal succeeds Needs both Yes Yes Yes Yes 3–0 Yes 2 of 2"
}

test "Enter on a heading's last part adds one, though the next heading is untitled" {
  tab = open_appeal("Okafor", stage: :outline)
  tab.click(issue("The waiver"))
  tab.type(css(wording_field), "")
  for _ in 0..2 {
    tab.click(issue("The crew"))
    tab.press_in(css(wording_field), "enter")
    expect selected_name(tab) == "Point 2.3" and issues(tab).size == 9
    expect issues(tab)[4..6] == ["2.3 Untitled issue", "3 Untitled issue Needs 2 of 3"]
  }
}

// The number that a heading's parts begin with, as "2." for 2.1.
fn heading_of(number: Str) -> Str { number[..(number.find_last('.') else -1) + 1] }

test "in any outline, Enter goes to an untitled line in its heading, or else acts as the first button" {
  set_time_limit(240s)
  for seed in 0..6 {
    var appeal = problems.random_problem(u64(seed), 5, judge_count: 1).as_appeal()
    var rng = random.new(u64(seed))
    for line in appeal.outline.lines() {
      if rng.below(3) > 0 { drafting.retitle(edit appeal, line.id, "") }
    }

    tab = open_tab(link_to(appeal), browser: "drafter {seed}")
    tab.click("Edit the outline")
    (lines, before) = (appeal.outline.lines(), issues(tab))
    for at, line in lines {
      row = if at == 0 { css("button.whole") } else { css("[role=treeitem]", text: before[at - 1]) }
      tab.click(row)
      tab.press_in(css(wording_field), "enter")
      (reached, after) = (selected_name(tab), issues(tab))
      number = reached.cut(' ').1 else ""
      expect number.starts_with(heading_of(line.number))
      expect tab.is_focused(css(wording_field)) and tab.value(css(wording_field)) == ""

      if lines.get(at + 1) is some(next)
          and next.title == ""
          and (next.number == "{line.number}.1"
            or heading_of(next.number) == heading_of(line.number)) {
        expect number == next.number and after == before
        continue
      }

      tab.click("Undo")
      tab.click(row)
      tab.click(css("form button.primary"))
      expect selected_name(tab) == reached and issues(tab) == after
      tab.click("Undo")
    }

    tab.close()
  }
}
