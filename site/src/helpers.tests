// Ways to read and work the page, for the page tests.
import test_tabs { BrowserTab, css, open_tab, role }
import ./rules/appeal { Appeal }
import ./rules/docket { to_json }
import ./rules/exchange { to_link_code }
import ./rules/records { Record }
import ./rules/views { Cell }
import ./ui/stage { Stage }

// Opens the page, picks an item such as "Marsh" or "New appeal" from Appeals, and goes to a stage.
pub fn open_appeal(words: Str, stage: Stage = :tally) -> BrowserTab {
  tab = open_tab("/")
  from_docket(tab, words)
  if not tab.has_text(css("[role=tab][aria-selected=true]"), stage.label) { tab.click(stage.label) }
  tab
}

pub fn link_with(code: Str) -> Text { "/#appeal={code}" }

pub fn link_to(appeal: Appeal) -> Text { link_with(to_link_code(appeal)) }

// The address that "Copy a link" left on the clipboard, without its site.
pub fn copied_link(tab: BrowserTab) -> Text { "/#{(tab.copied() else "").cut('#').1 else ""}" }

pub fn view_of(judge: Int, point: Int) -> Text { css("#view-{judge}-{point}") }

pub fn rows(tab: BrowserTab) -> List<Text> { tab.texts(css(".tally tbody tr")) }

// The result judge by judge, and then issue by issue.
pub fn winners(tab: BrowserTab) -> List<Text> { tab.texts(css(".winner")) }

// Just these views have the class.
pub fn expect_views_with(tab: BrowserTab, class: Str, cells: [Cell]) {
  expect tab.count(css(".view.{class}")) == cells.size
  for cell in cells {
    expect tab.count(css("#view-{cell.judge}-{cell.point}.{class}")) == 1
  }
}

// Types these keys into the table, starting from one view.
pub fn enter_views(tab: BrowserTab, first: Str, keys: Str) {
  tab.focus(first)
  for key in keys.chars { tab.press("{key}") }
}

pub fn case_name(tab: BrowserTab) -> Text { tab.texts(css("h1")).join("") }

// Picks an item from the docket's menu by some of its words.
pub fn from_docket(tab: BrowserTab, words: Str) {
  tab.click("Appeals")
  tab.click(css("[role^=menuitem]", showing: words))
}

pub fn lock_of(judge: Int, point: Int) -> Text { css("#view-{judge}-{point} + .lock") }

pub fn settle_judge(tab: BrowserTab, name: Str) { tab.click("Settle every view of {name}") }

pub fn join_button(judge: Str) -> Text { "Have {judge} join a colleague" }

pub fn have_join(tab: BrowserTab, judge: Str, colleague: Str) {
  tab.click(join_button(judge))
  tab.click(role(:menuitem, colleague))
}

// What the newest toast says, without the button that dismisses it.
pub fn said(tab: BrowserTab) -> Text {
  (tab.texts(css(".toast")).first() else "").replace(" ×", "")
}

// Saves an appeal as another tab would. The examples' ids are 0, 1 and 2.
pub fn save_elsewhere(tab: BrowserTab, id: Int, appeal: Appeal, is_heard: Bool = true) {
  tab.store(:local, "docket/{id}", to_json(Record.kept(appeal)), is_heard: is_heard)
}
