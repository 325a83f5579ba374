// The list of appeals.
import test_tabs { open_tab, role }
import ../helpers { case_name, delete_open, from_docket, listed, rows, view_of, winners }

with test_tabs

test "the docket lists the examples, and flags those that are split" {
  tab = open_tab("/")
  expect listed(tab)
    == ["Okafor v. Harbor Ferries Split", "Marsh v. Lindqvist Split", "Vance v. City of Alder"]
}

test "a copy is changed without its original" {
  tab = open_tab("/")
  before = rows(tab)
  from_docket(tab, "Make a copy")
  expect case_name(tab) == "Okafor v. Harbor Ferries (copy)"
  tab.click(view_of(1, 2))
  tab.click("Appeals")
  tab.click(role(:menuitemradio, "Okafor v. Harbor Ferries Split"))
  expect rows(tab) == before
}

test "deleting asks first, and deleting the last appeal leaves a blank one" {
  tab = open_tab("/")
  from_docket(tab, "Delete")
  tab.click("Cancel")
  expect listed(tab).size == 3
  for _ in 0..3 { delete_open(tab) }
  expect listed(tab) == ["Appellant v. Respondent"]
  expect winners(tab) == ["No winner", "No winner"]
}
