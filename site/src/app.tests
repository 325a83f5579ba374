import test_tabs { css, open_tab }
import ./helpers { from_docket }

with test_tabs

test "the page opens on an example" {
  tab = open_tab("/")
  expect tab.texts(css("h1")) == ["Okafor v. Harbor Ferries"]
}

test "every tab fits a phone, even with nine judges" {
  tab = open_tab("/")
  tab.resize(360, 740)
  from_docket(tab, "Vance")
  for each in Stage.all {
    tab.click(each.label)
    expect not tab.overflows_horizontally(css("html"))
  }
}

test "nine judges' table needs no scrolling on a laptop, or on paper" {
  tab = open_tab("/")
  from_docket(tab, "Vance")
  expect not tab.overflows_horizontally(css(".tally"))
  tab.resize(720, 1000)
  tab.set_printing(true)
  expect not tab.overflows_horizontally(css(".tally"))
}
