import test_tabs { css, open_tab, role }
import ../examples
import ../helpers {
  case_name, copied_link, from_docket, link_to, link_with, open_appeal, rows, view_of,
}

with test_tabs

test "a link opens the same appeal in another browser, and adds it only once" {
  tab = open_appeal("Marsh")
  tab.click(view_of(2, 3))
  tab.click("Share")
  tab.click("Copy a link")
  address = copied_link(tab)
  tab.click("Close")

  other = open_tab(address, browser: "student")
  expect case_name(other) == "Marsh v. Lindqvist" and rows(other) == rows(tab)
  other.visit(address)
  other.click(view_of(1, 2))
  other.reload()
  expect other.texts(view_of(1, 2)) == ["No"]
  other.click("Appeals")
  expect other.count(role(:menuitemradio)) == 4
}

test "ids from a link stay apart, however large or negative they are" {
  text = exchange.to_file(examples.contract())
    .replace(`"id":1,"name"`, `"id":9007199254740993,"name"`)
    .replace(`"judge":1,`, `"judge":9007199254740993,`)
    .replace(`"id":2,"name"`, `"id":9007199254740992,"name"`)
    .replace(`"judge":2,`, `"judge":9007199254740992,`)
    .replace(`"id":3,"name"`, `"id":-1,"name"`)
    .replace(`"judge":3,`, `"judge":-1,`)
  appeal = exchange.from_file(text) else panic("it's a sound appeal")
  tab = open_tab(link_to(appeal))
  tab.click(view_of(9007199254740993, 2))
  tab.reload()
  expect rows(tab)[0] == "1 Their emails formed a contract No Yes No No 1–2 No 1–2"
}

test "a damaged link is explained, and changes nothing" {
  tab = open_tab(link_with("eyJhcHBl"))
  expect tab.has_text(css(".toast"), "damaged or cut short")
  expect case_name(tab) == "Okafor v. Harbor Ferries"
}

test "a saved file has the whole appeal" {
  tab = open_tab("/")
  tab.click("Share")
  tab.click("Save a file")
  expect tab.downloads().map(file => file.name) == ["Okafor v. Harbor Ferries.json"]
  expect exchange.from_file(tab.downloads()[0].text()) == examples.ferry()
}

test "a file is opened, unless it's something else" {
  tab = open_tab("/")
  tab.add_file("notes.json", "application/json", "[1, 2]".bytes)
  tab.add_file(
    "ng.json",
    "application/json",
    exchange.to_file(Appeal { ..examples.contract(), appellant: "Ng" }).bytes,
  )
  tab.click("Share")
  tab.type(css("input[type=file]"), "notes.json")
  expect tab.has_text(css(".toast"), "isn’t an appeal")
  tab.type(css("input[type=file]"), "ng.json")
  expect case_name(tab) == "Ng v. Lindqvist" and tab.count(role(:dialog)) == 0
}

// test/print_button.py checks that this is so by the time that the browser is asked to print.
test "Print closes the dialog and turns to the views, and the page can be used afterward" {
  tab = open_appeal("Vance", stage: :bench)
  expect tab.texts(css(".seats-note")) == ["A majority is 5 of 9. The bench is full."]
  tab.click("Share")
  expect tab.count(role(:dialog)) == 1
  tab.click("Print")
  expect tab.count(role(:dialog)) == 0 and tab.is_visible(css(".tally"))
  from_docket(tab, "Delete this one…")
  expect tab.is_visible("Delete Vance v. City of Alder?")
}
