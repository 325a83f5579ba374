// The example in README.md, step by step.
import test_tabs { css, open_tab }
import ./helpers { from_docket, rows, said, view_of, winners }

with test_tabs

test "README.md's example goes from a new appeal to a split, and to its reversal" {
  tab = open_tab("/")
  from_docket(tab, "New appeal")
  tab.type(css("#appellant"), "Ng")
  tab.type(css("#respondent"), "Ruiz")

  tab.click("Edit the outline")
  tab.click(css("button", showing: "The appeal succeeds"))
  tab.type(css("#wording"), "Ruiz must move the fence")
  for words in ["It stands on Ng's land", "Ng sued in time"] {
    tab.press("enter")
    tab.type(css("#wording"), words)
  }

  tab.click("Views and counts")
  tab.click(view_of(1, 2))
  for _ in 0..6 { tab.press("y") }
  expect tab.texts(css(".view")) == List<Text>.filled(6, "Yes")
  expect winners(tab) == ["Ng wins", "Ng wins"]

  tab.click("Split the counts")
  expect said(tab) == "Changed 2 views to split the counts."
  expect rows(tab) == [
    "1 It stands on Ng's land Yes No Yes Yes 2–1 Yes 2–1",
    "2 Ng sued in time No Yes Yes Yes 2–1 Yes 2–1",
    "Ruiz must move the fence Needs both Counts differ No No Yes No 1–2 Yes 2 of 2",
  ]
  expect winners(tab) == ["Ruiz wins", "Ng wins"]

  expect tab.texts(css(".to-by_judge :is(h3, li)"))
    == ["1 view would give Ng the count by judge", "Judge 1 moves to yes on 2, “Ng sued in time”"]
  tab.click("Apply for Ng, judge by judge")
  expect winners(tab) == ["Ng wins", "Ng wins"]
}
