import test_tabs { BrowserTab, css, open_tab, role }
import ../examples
import ../helpers {
  expect_views_with, from_docket, have_join, join_button, link_to, lock_of, open_appeal, rows, said,
  save_elsewhere, settle_judge, view_of, winners,
}
import ../rules/appeal { Appeal, Judge }
import ../rules/drafting { Place, add_point }
import ../rules/views { Cell }

with test_tabs

fn colleagues(tab: BrowserTab, judge: Str) -> List<Text> {
  tab.click(join_button(judge))
  names = tab.texts(role(:menuitem))
  tab.press("escape")
  names
}

// One judge's views, from the top of the table.
fn column(tab: BrowserTab, judge: Int) -> Text { tab.texts(css("[id^=view-{judge}-]")).join(" ") }

fn cells_of(judge: Int, points: [Int]) -> List<Cell> { points.map(point => Cell { judge, point }) }

test "Dunne joins Abara, which is one step for Undo and Redo" {
  tab = open_tab("/")
  before = rows(tab)
  expect colleagues(tab, "Dunne") == ["Abara", "Brandt", "Castillo", "Eze"]
  have_join(tab, "Dunne", "Abara")
  expect said(tab) == "Dunne joined Abara, which changed 2 views."
  expect column(tab, 4) == "Yes Yes No Yes Yes No"
  expect_views_with(tab, "changed", cells_of(4, [4, 7]))
  expect winners(tab) == ["Okafor wins", "Okafor wins"]
  expect rows(tab)[8].ends_with("Yes 3–2 Yes 3 of 3")
  expect tab.is_visible("No line of reasoning commands a majority")

  joined = rows(tab)
  tab.click("Undo")
  expect rows(tab) == before and tab.is_visible("The counts split") and tab.is_disabled("Undo")
  tab.click("Redo")
  expect rows(tab) == joined
}

test "Brandt joins Eze, and the view that becomes undecided is counted and highlighted" {
  tab = open_tab("/")
  have_join(tab, "Brandt", "Eze")
  expect said(tab) == "Brandt joined Eze, which changed 3 views."
  expect column(tab, 2) == "No Yes ? Yes No No"
  expect_views_with(tab, "changed", cells_of(2, [2, 5, 9]))
  expect rows(tab)[3].ends_with("No 0–3 No 0–3") and rows(tab)[8].ends_with("No 1–4 Yes 3 of 3")
  expect winners(tab) == ["Harbor Ferries wins", "Okafor wins"]
  expect tab.texts(css(".to-by_judge :is(h3, .ways span)"))
    == ["3 views would give Okafor the count by judge", "Way 1 of 16"]
}

test "Gill joins Ferro by keyboard alone, and isn't tied to Ferro afterward" {
  tab = open_appeal("Marsh")
  tab.focus("Views and counts")
  for _ in 0..8 {
    if not tab.is_focused(join_button("Gill")) { tab.press("tab") }
  }

  for key in ["enter", "down", "up", "enter"] { tab.press(key) }
  expect said(tab) == "Gill joined Ferro, which changed 1 view."
  expect tab.is_focused(join_button("Gill"))
  expect winners(tab) == ["Marsh wins", "Marsh wins"]
  expect tab.texts(css(".opinion-majority p")) == ["Ferro and Gill, for Marsh"]

  for key in ["tab", "tab", "tab", "tab", "n"] { tab.press(key) }
  expect column(tab, 1) == "No Yes" and column(tab, 2) == "Yes Yes"
  tab.reload()
  expect column(tab, 1) == "No Yes" and column(tab, 2) == "Yes Yes"
}

test "Kerr already agrees with Ito, which leaves Undo and Redo as they were" {
  tab = open_appeal("Vance")
  before = rows(tab)
  have_join(tab, "Kerr", "Ito")
  expect said(tab) == "Kerr already agrees with Ito."
  expect rows(tab) == before and tab.is_disabled("Undo")
  expect_views_with(tab, "changed", [])

  tab.click(view_of(9, 2))
  tab.click("Undo")
  have_join(tab, "Kerr", "Ito")
  expect tab.is_disabled("Undo") and tab.is_enabled("Redo")
}

test "Ito joins Quinn, and is undecided wherever Quinn is" {
  tab = open_appeal("Vance")
  have_join(tab, "Ito", "Quinn")
  expect said(tab) == "Ito joined Quinn, which changed 4 views."
  expect column(tab, 1) == "No ? ? ?"
  expect winners(tab) == ["Vance wins", "No winner"]
  expect rows(tab)[4].ends_with("Open 4–3 Open 4–3")
  expect rows(tab)[6].ends_with("Yes 5–4 Open 1 of 2")
}

test "a join leaves the views that are set aside under a heading" {
  tab = open_appeal("Marsh")
  tab.click("Edit the outline")
  tab.click(css("[role=treeitem]", showing: "Delivering in June"))
  tab.click("Add a part")
  tab.click("Views and counts")
  have_join(tab, "Haddad", "Gill")
  expect said(tab) == "Haddad joined Gill, which changed 1 view."
  expect column(tab, 3) == "Yes ?"
  for button in ["Edit the outline", "Delete", "Views and counts"] { tab.click(button) }
  expect column(tab, 3) == "Yes Yes" and column(tab, 2) == "Yes No"
}

test "a lone judge has nobody to join, and a new judge can join them" {
  tab = open_appeal("Marsh")
  for button in ["Parties and judges", "Remove Haddad", "Remove Gill", "Views and counts"] {
    tab.click(button)
  }

  expect tab.texts(css("th.judge")) == ["Ferro"]
  for button in ["Parties and judges", "Add a judge", "Views and counts"] { tab.click(button) }
  expect colleagues(tab, "Ferro") == ["Judge 2"]
  have_join(tab, "Judge 2", "Ferro")
  expect said(tab) == "Judge 2 joined Ferro, which changed 2 views."
  expect winners(tab) == ["Marsh wins", "Marsh wins"]
  expect rows(tab)[2].ends_with("Yes 2–0 Yes 2 of 2")
}

test "a join leaves the judge's settled views, and says that the two still differ" {
  tab = open_tab("/")
  for point in [4, 5] { tab.click(lock_of(2, point)) }
  settle_judge(tab, "Eze")
  have_join(tab, "Brandt", "Eze")
  expect said(tab)
    == "Brandt joined Eze, which changed 2 views. Brandt still differs on 1 settled view."
  expect column(tab, 2) == "No Yes Yes Yes No No"
  expect_views_with(tab, "changed", cells_of(2, [2, 9]))
  expect tab.count(css("[id^=view-2-].settled")) == 2
}

test "a judge who differs only on settled views isn't said to agree, and there's no step to undo" {
  tab = open_appeal("Marsh")
  settle_judge(tab, "Gill")
  have_join(tab, "Gill", "Ferro")
  expect said(tab) == "Gill can’t join Ferro, since they differ only where Gill’s view is settled."
  expect column(tab, 2) == "Yes No"
  tab.click("Undo")
  expect tab.count(css(".view.settled")) == 0 and tab.is_disabled("Undo")
}

test "colleagues are listed by seat, and told apart as in the table" {
  bench: List<Judge> = [
    Judge { id: 3, name: "Ng" },
    Judge { id: 2, name: "" },
    Judge { id: 1, name: "Ng" },
  ]
  tab = open_tab(link_to(Appeal { ..examples.contract(), bench }))
  expect colleagues(tab, "Judge 2 (seat 2)") == ["Ng (seat 1)", "Ng (seat 3)"]
  have_join(tab, "Judge 2 (seat 2)", "Ng (seat 1)")
  expect said(tab) == "Judge 2 (seat 2) joined Ng (seat 1), which changed 2 views."
  expect column(tab, 2) == "No Yes"
}

test "a join that comes after another tab's unseen change isn't made, or announced" {
  for (judge, colleague) in [("Kerr", "Ito"), ("Ito", "Quinn")] {
    tab = open_tab("/", browser: judge)
    from_docket(tab, "Vance")
    var theirs = examples.busker()
    theirs.views[Cell { judge: 1, point: 4 }] = :yes
    save_elsewhere(tab, 2, theirs, is_heard: false)
    have_join(tab, judge, colleague)
    expect said(tab).contains("changed in another tab") and not tab.has_text(css(".toasts"), judge)
    expect column(tab, 1) == "Yes Yes Yes Yes" and column(tab, 3) == "Yes No Yes Yes"
    expect_views_with(tab, "changed", [])
  }
}

test "an open menu follows what another tab does to the bench and the views" {
  (tab, other) = (open_tab("/"), open_tab("/"))
  tab.click(join_button("Dunne"))
  have_join(other, "Abara", "Eze")
  for button in ["Parties and judges", "Remove Brandt"] { other.click(button) }
  expect tab.texts(role(:menuitem)) == ["Abara", "Castillo", "Eze"]
  tab.click(role(:menuitem, "Abara"))
  expect said(tab) == "Dunne joined Abara, which changed 5 views."
  expect column(tab, 4) == "No Yes ? Yes No No"
}

test "a double click on a colleague doesn't reach the views and locks under the menu" {
  for name in ["Brandt", "Castillo", "Dunne", "Eze"] {
    tab = open_tab("/", browser: name)
    tab.resize(1280, 900)
    before = rows(tab)
    tab.click(join_button("Abara"))
    tab.double_click(role(:menuitem, name))
    tab.click("Undo")
    expect rows(tab) == before and tab.is_disabled("Undo")
    tab.close()
  }
}

test "a join from far down a long outline leaves the table where it was" {
  var appeal = examples.contract()
  for _ in 0..24 { _ = add_point(edit appeal, Place { parent: 1 }) }
  tab = open_tab(link_to(appeal))
  tab.resize(1280, 1000)
  tab.focus(join_button("Ferro"))
  tab.scroll_by(css(".tally"), 0, 300)
  before = tab.bounding_box(view_of(1, 20)).y
  for key in ["tab", "tab", "enter", "enter"] { tab.press(key) }
  expect said(tab) == "Gill joined Ferro, which changed 1 view."
  expect tab.bounding_box(view_of(1, 20)).y == before
}

test "nine judges who can join fit a window 1280 wide, and neither button nor menu is printed" {
  tab = open_appeal("Vance")
  tab.resize(1280, 800)
  expect not tab.overflows_horizontally(css("html, .tally"))
  tab.click(join_button("Quinn"))
  expect tab.is_visible(css("th:nth-child(10) .join")) and tab.is_visible(css(".colleagues"))
  tab.set_printing(true)
  expect not tab.is_visible(css("th:nth-child(10) .join"))
    and not tab.is_visible(css(".colleagues"))
}
