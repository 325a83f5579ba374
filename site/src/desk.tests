// Undo and Redo. Random sessions of them are in undo_model.tests.
import test_tabs { css, open_tab }
import ./helpers {
  case_name, clear_storage, delete_open, from_docket, open_appeal, rows, view_of, winners,
}

with test_tabs

type Slip = typed_over | pasted_over | added_on_return

test "Undo and Redo step through changes, but not into another appeal" {
  tab = open_tab("/")
  before = rows(tab)
  expect tab.is_disabled("Undo")
  tab.click("Apply for Okafor, judge by judge")
  tab.press("ctrl+z")
  expect rows(tab) == before and tab.is_disabled("Undo")
  tab.click("Redo")
  expect winners(tab) == ["Okafor wins", "Okafor wins"]
  from_docket(tab, "Marsh")
  expect tab.is_disabled("Undo") and tab.is_disabled("Redo")
}

test "Undo takes back the last 200 changes, and no more" {
  set_time_limit(240s)
  tab = open_appeal("Marsh")
  for _ in 0..201 { tab.click(view_of(1, 2)) }
  expect tab.texts(view_of(1, 2)) == ["Yes"]
  for _ in 0..200 {
    expect tab.is_enabled("Undo")
    tab.click("Undo")
  }

  expect tab.is_disabled("Undo") and tab.texts(view_of(1, 2)) == ["No"]
  expect winners(tab) == ["Lindqvist wins", "Lindqvist wins"]
}

test "Undo can't put a deleted appeal in the place of another" {
  tab = open_tab("/")
  tab.click(view_of(1, 2))
  delete_open(tab)
  expect case_name(tab) == "Marsh v. Lindqvist" and tab.is_disabled("Undo")
}

test "Undo can't put another appeal in the place of a new one, after the storage was cleared" {
  tab = open_tab("/")
  from_docket(tab, "New appeal")
  clear_storage(tab)
  tab.click("Clear all views")
  from_docket(tab, "New appeal")
  expect case_name(tab) == "Appellant v. Respondent" and tab.is_disabled("Undo")
}

test "cleared views can be brought back after a look at another appeal, or another tab's work on one" {
  (tab, other) = (open_tab("/"), open_tab("/"))
  tab.click("Parties and judges")
  tab.click("Clear all views")
  from_docket(tab, "Marsh")
  from_docket(tab, "Okafor")
  from_docket(other, "Vance")
  other.click(view_of(1, 2))
  expect tab.is_enabled("Undo")
  tab.click("Undo")
  expect winners(tab) == ["Harbor Ferries wins", "Okafor wins"]
}

test "typing is a step of its own in each field, and after any other change" {
  tab = open_tab("/")
  tab.click("Parties and judges")
  tab.type(css("#appellant"), "Ng")
  tab.type(css("#respondent"), "Ruiz")
  tab.click("Add a judge")
  tab.type(css("#respondent"), "Sato")
  tab.click("Undo")
  expect case_name(tab) == "Ng v. Ruiz" and tab.is_visible("Name of judge 6")
  for _ in 0..2 { tab.click("Undo") }
  expect case_name(tab) == "Ng v. Harbor Ferries"
}

test "Undo brings back facts that were written earlier, and then typed over" {
  tab = open_tab("/")
  tab.click("Parties and judges")
  tab.type("Facts", "A fence moved.")
  tab.click("Views and counts")
  tab.click("Parties and judges")
  tab.type("Facts", "x")
  tab.click("Undo")
  expect tab.value("Facts") == "A fence moved."
}

test "in every field, one Undo takes back a slip and keeps what was written before it" {
  set_time_limit(120s)
  for field in ["#appellant", "#respondent", "textarea", "#judge-2", "#wording"] {
    tab = open_tab("/", browser: field)
    tab.click(if field == "#wording" { "Edit the outline" } else { "Parties and judges" })
    for slip in Slip.all {
      written = "Draft {Int(slip)}"
      tab.type(css(field), written)
      match slip {
        :typed_over => tab.type(css(field), "x")
        :pasted_over => {
          tab.press("ctrl+a")
          tab.paste(css(field), "Some longer words")
        }
        :added_on_return => {
          tab.focus("Share")
          tab.press_in(css(field), "x")
        }
      }

      expect tab.value(css(field)) != written
      tab.click("Undo")
      expect tab.value(css(field)) == written
    }
  }
}

test "Redo has two shortcuts, and the Y in one of them isn't taken for a view" {
  tab = open_tab("/")
  tab.click(view_of(1, 2))
  changed = rows(tab)
  tab.focus(view_of(5, 2))
  for keys in ["ctrl+y", "ctrl+shift+z"] {
    tab.press("ctrl+z")
    expect rows(tab) != changed
    tab.press(keys)
    expect rows(tab) == changed
  }
}
