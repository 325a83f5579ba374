import random
import test_tabs { BrowserTab, css, open_tab }
import ./helpers {
  expect_views_with, from_docket, have_join, link_to, open_appeal, rows, said, winners,
}
import ./rules/appeal { Appeal, Judge }
import ./rules/helpers as problems
import ./rules/outline { Issue }
import ./rules/report { report_on }
import ./rules/suggestion { suggestions }
import ./rules/tally { Method }
import ./rules/views { Cell, Side, Views, record }

with test_tabs

test "the page opens on an example" {
  tab = open_tab("/")
  expect tab.texts(css("h1")) == ["Okafor v. Harbor Ferries"]
}

test "every tab fits a phone, even with nine judges" {
  tab = open_tab("/")
  tab.resize(360, 740)
  from_docket(tab, "Vance")
  for each in Stage.all {
    tab.click(each.label)
    expect not tab.overflows_horizontally(css("html"))
  }
}

test "the paper color fills the window below a short tab" {
  tab = open_tab("/")
  tab.resize(1280, 800)
  tab.click("Edit the outline")
  paper = tab.bounding_box(css("body"))
  expect tab.bounding_box(css("main")).height < 740.0
  expect (paper.y, paper.height) == (0.0, 800.0)
}

test "nine judges' table needs no scrolling on a laptop, or on paper" {
  tab = open_appeal("Vance")
  expect not tab.overflows_horizontally(css(".tally"))
  tab.resize(720, 1000)
  tab.set_printing(true)
  expect not tab.overflows_horizontally(css(".tally"))
}

// Nine judges and a hundred issues, with views mixed so that most groups of judges differ.
fn largest_appeal() -> Appeal {
  groups = List.filled_by(9, group => Issue {
    id: 10 + group,
    title: "Group {group}",
    rule: :at_least(3),
    parts: List.filled_by(10, at => Issue {
      id: 100 + 10 * group + at,
      title: "Point {group}-{at}",
    }),
  })

  outline = Issue { id: 1, title: "The appeal succeeds", rule: :at_least(4), parts: groups }
  var views = Views(), rng = random.new(7)
  for judge in 0..9 {
    for point in outline.points() {
      views[Cell { judge, point }] = if rng.below(10) < 9 { :yes } else { :no }
    }
  }

  Appeal {
    appellant: "Large",
    respondent: "Larger",
    outline,
    bench: List.filled_by(9, id => Judge { id, name: "" }),
    views,
  }
}

test "the largest appeal is shown whole, and can be reversed, split and joined in" {
  set_time_limit(240s)
  tab = open_tab(link_to(largest_appeal()))
  expect rows(tab).size == 100 and winners(tab) == ["Large wins", "Large wins"]
  tab.click("Apply for Larger, judge by judge")
  expect winners(tab)[0] == "Larger wins"
  tab.click("Undo")
  tab.click("Split the counts")
  expect tab.is_visible("The counts split")
  have_join(tab, "Judge 9", "Judge 1")
  expect tab.texts(css("[id^=view-8-]")) == tab.texts(css("[id^=view-0-]"))
  expect said(tab) == "Judge 9 joined Judge 1, which changed {tab.count(css(".changed"))} views."
}

// The proofs stop at the rules, so the tests from here on read back what the page makes of them.
fn random_appeal(seed: Int, settles: Bool = false) -> Appeal {
  it = problems.random_problem(u64(seed), 24)
  it.as_appeal(settled: if settles { problems.some_settled(it, u64(seed)) } else { Set() })
}

fn party(side: Side) -> Str {
  if side == :yes { "Ames" } else { "Rao" }
}

fn word_for(side: Side?, neither: Str) -> Str {
  if side is none { neither } else if side == :yes { "Yes" } else { "No" }
}

fn stance(side: Side) -> Text {
  if side == :yes { "Accepts" } else { "Rejects" }
}

fn expect_table(tab: BrowserTab, appeal: Appeal) {
  (lines, judges, views) = (appeal.outline.lines(), appeal.judges(), appeal.views)
  issues = (lines[1..] + lines[..1]).filter_map(line => copy appeal.outline.find(line.id))
  expect tab.texts(css(".tally :is(.view, .finding)"))
    == issues.flat_map(issue => judges.map(judge => {
      "{word_for(tally.conclusion(issue, judge, views), if issue.is_point() { "?" } else { "Open" })}"
    }))

  expect tab.texts(css(".tally .result")) == issues.flat_map(issue => Method.all.map(method => {
    conclusions = judges.map(judge => tally.conclusion(issue, judge, views))
    made_out = issue.parts.count(part => tally.winner(:by_issue, part, judges, views) == :yes)
    figures = if method == :by_issue and not issue.is_point() {
      "{made_out} of {issue.parts.size}"
    } else {
      "{conclusions.count(side => side == :yes)}–{conclusions.count(side => side == :no)}"
    }

    "{word_for(tally.winner(method, issue, judges, views), "Open")} {figures}"
  }))
}

fn expect_verdict(tab: BrowserTab, appeal: Appeal) {
  results = Method.all.map(method => appeal.winner(method))
  expect winners(tab)
    == results.map(result => if result is some(side) { "{party(side)} wins" } else { "No winner" })
  headline = match results.count(result => result is none) {
    2 => "No result yet"
    1 => "One count is open"
    else => if results[0] == results[1] { "The counts agree" } else { "The counts split" }
  }

  expect tab.texts(css(".accord h2")) == [headline]
}

fn expect_report(tab: BrowserTab, appeal: Appeal) {
  it = report_on(appeal)
  headline = if it.majority_side is some(side) {
    "Reasoning for {party(side)}"
  } else {
    "No line of reasoning"
  }

  expect tab.texts(css("#report-title")) == ["{headline} commands a majority"]

  cards = [it.patchwork].filter_map(each => each) + it.filings.map(each => each.opinion)
  expect tab.texts(css(".opinion li > b"))
    == cards.flat_map(card => card.grounds.map(_ => stance(card.side)))
  expect tab.count(css(".opinion .joins")) == cards.sum(card => card.judges.size)
  expect tab.count(css(".silent")) == min(it.silent.size, 1)
}

test "on any appeal, the page shows the rules' answers and each Apply keeps its word" {
  set_time_limit(480s)
  for seed in 0..24 {
    appeal = random_appeal(seed)
    tab = open_tab(link_to(appeal), browser: "reader {seed}")
    expect_table(tab, appeal)
    expect_verdict(tab, appeal)
    expect_report(tab, appeal)

    offers = Method.all.flat_map(method => suggestions(appeal, method))
    expect tab.count(css(".suggestion")) == offers.size
    for offer in offers {
      count = if offer.method == :by_judge { "judge by judge" } else { "issue by issue" }
      tab.click("Apply for {party(offer.side)}, {count}")
      expect winners(tab)[Int(offer.method)] == "{party(offer.side)} wins"
      expect tab.count(css(".view.changed")) == offer.ways[0].changes.size
      expect_table(tab, offer.ways[0].applied)
      expect_verdict(tab, offer.ways[0].applied)
      tab.click("Undo")
    }

    tab.close()
  }
}

test "whatever is settled, each card points at and applies the way that it shows" {
  set_time_limit(480s)
  for seed in 0..12 {
    appeal = random_appeal(seed, settles: true)
    tab = open_tab(link_to(appeal), browser: "settler {seed}")
    expect_views_with(tab, "settled", appeal.settled.keys())
    expect_table(tab, appeal)
    expect_report(tab, appeal)

    for offer in Method.all.flat_map(method => suggestions(appeal, method)) {
      card = ".to-{offer.method.name}.for-{offer.side.name}"
      expect tab.has_text(css(card), "The settled views keep") == offer.ways.is_empty()
      if offer.ways.is_empty() { continue }
      place = min(2, offer.ways.size - 1)
      for _ in 0..place { tab.click(css("{card} .ways button")) }
      tab.focus(css("{card} footer button"))
      expect_views_with(tab, "pointed-at", offer.ways[place].changes)
      tab.press("enter")
      expect winners(tab)[Int(offer.method)] == "{party(offer.side)} wins"
      expect_views_with(tab, "changed", offer.ways[place].changes)
      expect tab.count(css(".view.changed.settled")) == 0
      expect_table(tab, offer.ways[place].applied)
      tab.click("Undo")
    }

    tab.close()
  }
}

test "whatever is settled, a join changes the views that it says, and one Undo takes it back" {
  set_time_limit(480s)
  for seed in 0..12 {
    before = random_appeal(seed, settles: true)
    (judges, settled) = (before.judges(), before.settled)
    if judges.size == 1 { continue }
    (judge, colleague) = (judges[seed % judges.size], judges[(seed + 1) % judges.size])
    var after = copy before, changed = List<Cell>()
    for point in before.outline.points() {
      (own, wanted) = (Cell { judge, point }, before.views.get(Cell { judge: colleague, point }))
      if settled.has(own) or before.views.get(own) == wanted { continue }
      record(edit after.views, own, wanted)
      changed.push(own)
    }

    tab = open_tab(link_to(before), browser: "joiner {seed}")
    have_join(tab, "J{judge}", "J{colleague}")
    expect said(tab).contains("which changed {changed.size} view") == (changed.size > 0)
    expect_views_with(tab, "changed", changed)
    expect_views_with(tab, "settled", settled.keys())
    expect_table(tab, after)
    expect_verdict(tab, after)
    expect_report(tab, after)
    if changed.size > 0 { tab.click("Undo") }
    expect_table(tab, before)
    expect tab.is_disabled("Undo")
    tab.close()
  }
}

test "random use never breaks the page" {
  set_time_limit(120s)
  open_tab("/").run_random_steps(80)
}
