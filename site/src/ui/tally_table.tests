import test_tabs { BrowserTab, css, open_tab }
import ../examples
import ../helpers { link_to, rows, view_of }
import ../rules/appeal { Appeal, Judge }
import ../rules/drafting { Place, add_point }
import ../rules/views { Cell }

with test_tabs

test "the table rolls the views down each column and across each row" {
  tab = open_tab("/")
  expect tab.texts(css(".tally :is(th:not(.judge), .judge-name)"))
    == ["Issue", "Abara", "Brandt", "Castillo", "Dunne", "Eze", "Judge by judge", "Issue by issue"]
  expect rows(tab) == [
    "1 The ferry line owed her a duty of care Yes Yes Yes Yes No Yes 4–1 Yes 4–1",
    "2 It breached that duty Needs any 1 of 2 Yes Yes No No Yes Yes 3–2 Yes 1 of 2",
    "2.1 The gangway was too dimly lit Yes Yes No No Yes Yes 3–2 Yes 3–2",
    "2.2 The crew should have warned of the swell No Yes No No ? No 1–3 No 1–3",
    "3 The waiver on her ticket is void Needs 2 of 3 Yes Yes Yes No No Yes 3–2 Yes 2 of 3",
    "3.1 It was buried in fine print Yes Yes Yes No Yes Yes 4–1 Yes 4–1",
    "3.2 She had no other way to cross Yes No Yes Yes No Yes 3–2 Yes 3–2",
    "3.3 It offends public policy No Yes ? No No No 1–3 No 1–3",
    "Okafor is entitled to damages Needs all 3 Counts differ Yes Yes No No No No 2–3 Yes 3 of 3",
  ]
  expect tab.has_text(css(".hint"), "it takes 3 of 5 to win one")
}

test "a click moves a view on from yes to no to undecided, and both counts follow" {
  tab = open_tab("/")
  tab.click(view_of(1, 4))
  expect rows(tab)[2] == "2.1 The gangway was too dimly lit No Yes No No Yes No 2–3 No 2–3"
  expect rows(tab)[8]
    == "Okafor is entitled to damages Needs all 3 No Yes No No No No 1–4 No 2 of 3"
  tab.click(view_of(1, 4))
  expect rows(tab)[2] == "2.1 The gangway was too dimly lit ? Yes No No Yes Open 2–2 Open 2–2"
  expect rows(tab)[8]
    == "Okafor is entitled to damages Needs all 3 Open Yes No No No No 1–3 Open 2 of 3"
  expect tab.name_of(view_of(1, 4)) == "Abara on 2.1 The gangway was too dimly lit: Undecided"
  tab.click(view_of(1, 4))
  expect rows(tab)[2] == "2.1 The gangway was too dimly lit Yes Yes No No Yes Yes 3–2 Yes 3–2"
}

test "a heading is marked when the counts differ on it" {
  tab = open_tab("/")
  tab.click(view_of(2, 9))
  expect rows(tab)[4]
    == "3 The waiver on her ticket is void Needs 2 of 3 Counts differ Yes No Yes No No No 2–3 Yes 2 of 3"
}

test "typing fills a column and goes on to the next, and the arrows skip headings" {
  tab = open_tab("/")
  tab.focus(view_of(1, 7))
  for key in ["n", "u", "y", "n"] { tab.press(key) }
  expect [(1, 7), (1, 8), (1, 9), (2, 2)].flat_map(
    ((judge, point)) => tab.texts(view_of(judge, point))
  ) == ["No", "?", "Yes", "No"]
  expect tab.is_focused(view_of(2, 4))
  for key in ["up", "up", "right"] { tab.press(key) }
  expect tab.is_focused(view_of(3, 2))
  for key in ["down", "left"] { tab.press(key) }
  expect tab.is_focused(view_of(2, 4))
}

const surnames: List<Text> = [
  "Reinhardt", "Thompson", "Alvarez", "Satterfield", "Kaplan", "Goldstein", "Kowalczyk",
  "Barrington", "Johansson",
]

// An A4 sheet is about this wide inside its margins, and a Letter one is a little wider.
fn on_paper(appeal: Appeal) -> BrowserTab {
  tab = open_tab(link_to(appeal))
  tab.resize(716, 1000)
  tab.set_printing(true)
  tab
}

fn right_edge(tab: BrowserTab, selector: Str) -> F64 {
  box = tab.bounding_box(css(selector))
  box.x + box.width
}

test "both counts are printed for nine judges with ordinary names" {
  bench = List.filled_by(9, seat => Judge { id: seat + 1, name: surnames[seat] })
  tab = on_paper(Appeal { ..examples.busker(), bench })
  expect right_edge(tab, ".tally th:last-child") <= right_edge(tab, ".tally")
}

test "from seven judges up, the suggestions go under the table, and short names print sideways" {
  for (size, letters, is_sideways) in [(6, 28, false), (7, 28, true), (7, 29, false)] {
    bench =
      List.filled_by(size, seat => Judge { id: seat + 1, name: "{seat}".pad_end(letters, 'n') })
    tab = on_paper(Appeal { ..examples.busker(), bench })

    // A sideways name is one line across, and a name that wraps takes its column's width.
    expect tab.bounding_boxes(css(".judge-name")).all(box => (box.width < 25.0) == is_sideways)
    tab.set_printing(false)
    tab.resize(1280, 800)
    expect (tab.bounding_box(css(".reversals")).x < right_edge(tab, ".tally")) == (size == 7)
    tab.close()
  }
}

test "on paper, the last row's figures are on one line, clear of the edges of their boxes" {
  tab = on_paper(examples.ferry())
  for place in [1, 2] {
    result = ".tally tr:has(.whole) td:nth-last-child({place}) .result"
    (box, figures) = (tab.bounding_box(css(result)), tab.bounding_box(css("{result} small")))
    expect figures.x - box.x >= 8.0 and figures.x + figures.width <= box.x + box.width - 8.0
    expect figures.height < 20.0
  }
}

// Benches of each size, with short names and long, over a shallow outline and the deepest.
fn shapes() -> List<Appeal> {
  var deep = examples.contract(), deepest = 3
  while add_point(edit deep, Place { parent: deepest }) is some(id) { deepest = id }
  var all = List<Appeal>()
  for base in [examples.ferry(), deep] {
    for (size, name) in [(1, "Li"), (5, "Featherstonehaugh"), (9, "Li"), (9, "Satterfield")] {
      bench = List.filled_by(size, seat => Judge { id: seat + 1, name: "{name}{seat}" })
      settled = Set.of(bench.map(judge => Cell { judge: judge.id, point: 2 }))
      all.push(Appeal { ..base, bench, settled })
    }
  }

  all
}

test "on paper, every table fits the sheet and every cell holds what's in it" {
  set_time_limit(120s)
  for appeal in shapes() {
    tab = on_paper(appeal)
    expect right_edge(tab, ".tally th:last-child") <= right_edge(tab, ".tally")
    expect not tab.overflows_horizontally(css("html, .tally :is(th, td)"))
    tab.close()
  }
}

// Whether the view that has the focus is inside the table, and clear of its pinned row and column.
fn focus_shows(tab: BrowserTab) -> Bool {
  (view, corner) = (tab.bounding_box(css(":focus")), tab.bounding_box(css(".tally th:first-child")))
  view.x >= corner.x + corner.width
    and view.y >= corner.y + corner.height
    and view.x + view.width <= right_edge(tab, ".tally")
}

test "in a narrow window, the left arrow doesn't put the focus behind the issues" {
  tab = open_tab(link_to(examples.busker()))
  tab.resize(360, 740)
  tab.focus(view_of(9, 2))
  for _ in 0..6 { tab.press("left") }
  expect tab.is_focused(view_of(3, 2)) and focus_shows(tab)
}

test "at any width and depth, the view that the keys reach is in sight" {
  set_time_limit(120s)
  for appeal in shapes().filter(each => each.bench[0].name == "Satterfield0") {
    tab = open_tab(link_to(appeal))
    for width in [360, 660] {
      tab.resize(width, 400)
      tab.focus(view_of(1, 2))
      for key in ["right", "left", "tab", "shift+tab"] {
        for _ in 0..8 {
          tab.press(key)
          expect focus_shows(tab)
        }
      }
    }

    tab.close()
  }
}

test "in a long outline, the up arrow doesn't put the focus under the judges' names and locks" {
  set_time_limit(120s)
  var appeal = examples.contract()
  for _ in 0..24 { _ = add_point(edit appeal, Place { parent: 1 }) }
  tab = open_tab(link_to(appeal))
  tab.resize(1280, 600)
  tab.focus(view_of(1, 27))
  for _ in 0..25 {
    tab.press("up")
    expect focus_shows(tab)
  }
}
