// Tabs that take turns, miss each other's changes, or save at the same moment.
import test_tabs { css, open_blank_tab, open_tab }
import ./examples
import ./helpers {
  Save, case_name, delete_open, expect_views_with, from_docket, listed, open_appeal, rows, said,
  save_by, save_elsewhere, storage_of, view_of, winners,
}
import ./rules/appeal { Appeal }
import ./rules/json_text { to_json }
import ./rules/records { Record }

with test_tabs

// The names to list after a save, given the open appeal's name before it and after it.
fn names_left_by(save: Save, before: Str, after: Str) -> List<Text> {
  match save {
    :edit_view | :rename_party => [after]
    :delete_appeal => []
    :new_appeal | :copy_appeal | :open_link => [before, after]
  }
}

test "two tabs work at once without losing each other's changes" {
  (first, second) = (open_tab("/"), open_tab("/"))
  from_docket(second, "Marsh")
  expect case_name(first) == "Okafor v. Harbor Ferries"
  first.click(view_of(1, 2))
  second.click(view_of(1, 3))
  from_docket(second, "Okafor")
  expect second.texts(view_of(1, 2)) == ["No"]

  // The first tab's Undo would now erase the second's change.
  first.click(view_of(3, 2))
  second.click(view_of(2, 2))
  expect first.is_disabled("Undo") and rows(first) == rows(second)

  delete_open(second)
  expect case_name(first) == "Marsh v. Lindqvist" and first.texts(view_of(1, 3)) == ["No"]
}

test "a tab that missed another's work on its appeal doesn't write over it" {
  tab = open_tab("/")
  save_elsewhere(tab, 0, Appeal { ..examples.ferry(), respondent: "Strait Lines" }, is_heard: false)
  tab.click(view_of(1, 2))
  expect case_name(tab) == "Okafor v. Strait Lines"
  expect tab.has_text(css(".toast"), "changed in another tab")
  tab.click(view_of(1, 2))
  tab.reload()
  expect case_name(tab) == "Okafor v. Strait Lines" and tab.texts(view_of(1, 2)) == ["No"]
}

test "a split that comes after another tab's unseen change isn't made, announced or highlighted" {
  tab = open_appeal("Vance")
  var theirs = Appeal { ..examples.contract(), appellant: "Ames", respondent: "Boyd" }
  for cell in theirs.views.keys() { theirs.views[cell] = :yes }
  save_elsewhere(tab, 2, theirs, is_heard: false)
  tab.click("Split the counts")
  expect said(tab) == "This appeal was changed in another tab, so your last change wasn’t made."
  expect tab.count(css(".toast")) == 1 and tab.count(css("main .alert")) == 0
  expect case_name(tab) == "Ames v. Boyd" and tab.texts(css(".view")) == List<Text>.filled(6, "Yes")
  expect_views_with(tab, "changed", [])
  expect tab.is_disabled("Undo")
}

test "a change to an appeal that another tab has just deleted brings it back, in its place" {
  tab = open_appeal("Marsh")
  tab.store(:local, "docket/1", to_json(Record.deleted), is_heard: false)
  tab.click(view_of(2, 3))
  expect tab.count(css(".toast, main .alert")) == 0
  tab.reload()
  expect listed(tab)
    == ["Okafor v. Harbor Ferries Split", "Marsh v. Lindqvist", "Vance v. City of Alder"]
  expect tab.texts(view_of(2, 3)) == ["?"] and winners(tab) == ["No winner", "Marsh wins"]
}

// Tabs that save at the same moment can't see each other's writes, and the later write to a key
// stands. So each tab here has a browser of its own, and the second is then given the first's
// writes.
test "whatever two tabs save at the same moment, both saves are kept and no other appeal changes" {
  set_time_limit(480s)

  // The list of appeals shows a party's new name, but wouldn't show a changed view.
  saves = Save.all.filter(save => save != :edit_view)
  for has_saved in [false, true] {
    for (first, second) in saves.flat_map(one => saves.map(other => (one, other))) {
      tabs = [1, 2].map(
        number => open_blank_tab(browser: "{has_saved} {first.name} {second.name} {number}")
      )
      for tab in tabs {
        if has_saved {
          tab.store(:local, "docket", to_json(examples.starting_docket()))
        }

        tab.visit("/")
      }

      from_docket(tabs[1], "Marsh")
      before = storage_of(tabs[0])
      save_by(tabs[0], first, "Ames")
      save_by(tabs[1], second, "Boyd")
      (after, shown) = (storage_of(tabs[0]), case_name(tabs[1]))
      wanted = names_left_by(first, "Okafor v. Harbor Ferries", case_name(tabs[0]))
        + names_left_by(second, "Marsh v. Lindqvist", shown)
      for key in before.keys() + after.keys() {
        if after.get(key) != before.get(key) {
          tabs[1].store(:local, key, tabs[0].stored(:local, key))
        }
      }

      expect second == :delete_appeal or case_name(tabs[1]) == shown
      tabs[1].reload()
      expect listed(tabs[1]).map(name => name.replace(" Split", "")).sorted()
        == (wanted + ["Vance v. City of Alder"]).sorted()
      for tab in tabs { tab.close() }
    }
  }
}
