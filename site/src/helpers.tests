// Ways to read and work the page, for the page tests.
import test_tabs { BrowserTab, css, open_tab, role }
import ./rules/appeal { Appeal }
import ./rules/docket { to_json }
import ./rules/records { Record }

pub fn view_of(judge: Int, point: Int) -> Text { css("#view-{judge}-{point}") }

pub fn rows(tab: BrowserTab) -> List<Text> { tab.texts(css(".tally tbody tr")) }

// The result judge by judge, and then issue by issue.
pub fn winners(tab: BrowserTab) -> List<Text> { tab.texts(css(".winner")) }

// Types these keys into the table, starting from one view.
pub fn enter_views(tab: BrowserTab, first: Str, keys: Str) {
  tab.focus(first)
  for key in keys.chars { tab.press("{key}") }
}

pub fn case_name(tab: BrowserTab) -> Text { tab.texts(css("h1")).join("") }

// Picks an item from the docket's menu by some of its words.
pub fn from_docket(tab: BrowserTab, words: Str) {
  tab.click("Appeals")
  tab.click(css("[role^=menuitem]", showing: words))
}

pub fn lock_of(judge: Int, point: Int) -> Text { css("#view-{judge}-{point} + .lock") }

pub fn settle_judge(tab: BrowserTab, name: Str) { tab.click("Settle every view of {name}") }

pub fn join_button(judge: Str) -> Text { "Have {judge} join a colleague" }

pub fn have_join(tab: BrowserTab, judge: Str, colleague: Str) {
  tab.click(join_button(judge))
  tab.click(role(:menuitem, colleague))
}

// What the newest toast says, without the button that dismisses it.
pub fn said(tab: BrowserTab) -> Text {
  (tab.texts(css(".toast")).first() else "").replace(" ×", "")
}

// Saves an appeal as another tab would. The examples' ids are 0, 1 and 2.
pub fn save_elsewhere(tab: BrowserTab, id: Int, appeal: Appeal, is_heard: Bool = true) {
  tab.store(:local, "docket/{id}", to_json(Record.kept(appeal)), is_heard: is_heard)
}

pub fn open_example(name: Str) -> BrowserTab {
  tab = open_tab("/")
  from_docket(tab, name)
  tab
}
