import random
import test_tabs { css, open_tab }
import ./helpers { from_docket, rows, winners }
import ./rules/appeal { Appeal, Judge }
import ./rules/exchange { to_link_code }
import ./rules/outline { Issue }
import ./rules/views { Cell, Views }

with test_tabs

test "the page opens on an example" {
  tab = open_tab("/")
  expect tab.texts(css("h1")) == ["Okafor v. Harbor Ferries"]
}

test "every tab fits a phone, even with nine judges" {
  tab = open_tab("/")
  tab.resize(360, 740)
  from_docket(tab, "Vance")
  for each in Stage.all {
    tab.click(each.label)
    expect not tab.overflows_horizontally(css("html"))
  }
}

test "nine judges' table needs no scrolling on a laptop, or on paper" {
  tab = open_tab("/")
  from_docket(tab, "Vance")
  expect not tab.overflows_horizontally(css(".tally"))
  tab.resize(720, 1000)
  tab.set_printing(true)
  expect not tab.overflows_horizontally(css(".tally"))
}

// Nine judges and a hundred issues, with views mixed so that most groups of judges differ.
fn largest_appeal() -> Appeal {
  groups = List.filled_by(9, group => Issue {
    id: 10 + group,
    title: "Group {group}",
    rule: :at_least(3),
    parts: List.filled_by(10, at => Issue {
      id: 100 + 10 * group + at,
      title: "Point {group}-{at}",
    }),
  })

  outline = Issue { id: 1, title: "The appeal succeeds", rule: :at_least(4), parts: groups }
  var views = Views(), rng = random.new(7)
  for judge in 0..9 {
    for point in outline.points() {
      views[Cell { judge, point }] = if rng.below(10) < 9 { :yes } else { :no }
    }
  }

  Appeal {
    appellant: "Large",
    respondent: "Larger",
    outline,
    bench: List.filled_by(9, id => Judge { id, name: "" }),
    views,
  }
}

test "the largest appeal is shown whole, and can be reversed and split" {
  set_time_limit(120s)
  tab = open_tab("/#appeal={to_link_code(largest_appeal())}")
  expect rows(tab).size == 100 and winners(tab) == ["Large wins", "Large wins"]
  tab.click("Apply for Larger, judge by judge")
  expect winners(tab)[0] == "Larger wins"
  tab.click("Undo")
  tab.click("Split the counts")
  expect tab.is_visible("The counts split")
}

test "random use never breaks the page" {
  set_time_limit(120s)
  open_tab("/").run_random_steps(80)
}
