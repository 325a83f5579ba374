// Ways to read and work the page, for the page tests.
import json
import test_tabs { BrowserTab, css, open_tab, role }
import ./examples
import ./rules/appeal { Appeal }
import ./rules/docket { Docket }
import ./rules/exchange { to_link_code }
import ./rules/json_text { to_json }
import ./rules/records { Record, Records, lay_over }
import ./rules/views { Cell }
import ./ui/stage { Stage }

// Opens the page, picks an item such as "Marsh" or "New appeal" from Appeals, and goes to a stage.
pub fn open_appeal(words: Str, stage: Stage = :tally) -> BrowserTab {
  tab = open_tab("/")
  from_docket(tab, words)
  if not tab.has_text(css("[role=tab][aria-selected=true]"), stage.label) { tab.click(stage.label) }
  tab
}

pub fn link_with(code: Str) -> Text { "/#appeal={code}" }

pub fn link_to(appeal: Appeal) -> Text { link_with(to_link_code(appeal)) }

// The address that "Copy a link" left on the clipboard, without its site.
pub fn copied_link(tab: BrowserTab) -> Text { "/#{(tab.copied() else "").cut('#').1 else ""}" }

pub fn view_of(judge: Int, point: Int) -> Text { css("#view-{judge}-{point}") }

pub fn rows(tab: BrowserTab) -> List<Text> { tab.texts(css(".tally tbody tr")) }

// The result judge by judge, and then issue by issue.
pub fn winners(tab: BrowserTab) -> List<Text> { tab.texts(css(".winner")) }

// Just these views have the class.
pub fn expect_views_with(tab: BrowserTab, class: Str, cells: [Cell]) {
  expect tab.count(css(".view.{class}")) == cells.size
  for cell in cells {
    expect tab.count(css("#view-{cell.judge}-{cell.point}.{class}")) == 1
  }
}

// Types these keys into the table, starting from one view.
pub fn enter_views(tab: BrowserTab, first: Str, keys: Str) {
  tab.focus(first)
  for key in keys.chars { tab.press("{key}") }
}

pub fn case_name(tab: BrowserTab) -> Text { tab.texts(css("h1")).join("") }

// Picks an item from the docket's menu by some of its words.
pub fn from_docket(tab: BrowserTab, words: Str) {
  tab.click("Appeals")
  tab.click(css("[role^=menuitem]", showing: words))
}

pub fn listed(tab: BrowserTab) -> List<Text> {
  tab.click("Appeals")
  names = tab.texts(role(:menuitemradio))
  tab.press("escape")
  names
}

pub fn delete_open(tab: BrowserTab) {
  from_docket(tab, "Delete")
  tab.click("Delete")
}

pub fn lock_of(judge: Int, point: Int) -> Text { css("#view-{judge}-{point} + .lock") }

pub fn settle_judge(tab: BrowserTab, name: Str) { tab.click("Settle every view of {name}") }

pub fn join_button(judge: Str) -> Text { "Have {judge} join a colleague" }

pub fn have_join(tab: BrowserTab, judge: Str, colleague: Str) {
  tab.click(join_button(judge))
  tab.click(role(:menuitem, colleague))
}

// What the newest toast says, without the button that dismisses it.
pub fn said(tab: BrowserTab) -> Text {
  (tab.texts(css(".toast")).first() else "").replace(" ×", "")
}

// Saves an appeal as another tab would. The examples' ids are 0, 1 and 2.
pub fn save_elsewhere(tab: BrowserTab, id: Int, appeal: Appeal, is_heard: Bool = true) {
  tab.store(:local, "docket/{id}", to_json(Record.kept(appeal)), is_heard: is_heard)
}

pub fn storage_of(tab: BrowserTab) -> Map<Text, Text?> {
  Map.of(tab.stored_keys(:local), key => (key, tab.stored(:local, key)))
}

pub fn clear_storage(tab: BrowserTab) {
  for key in tab.stored_keys(:local) { tab.store(:local, key, none) }
}

pub fn stored_docket(tab: BrowserTab) -> Docket {
  var records = Records()
  for key, text in storage_of(tab) {
    id = key.strip_prefix("docket/")?.to_int() else continue
    records[id] = json.try_decode<Record>(text else "") else panic("the page wrote this")
  }

  lay_over(examples.starting_docket(), records)
}

pub type Save = edit_view | rename_party | new_appeal | copy_appeal | delete_appeal | open_link

// Saves from the open appeal. A party that's renamed, or that comes by link, is called `appellant`.
pub fn save_by(tab: BrowserTab, save: Save, appellant: Str) {
  match save {
    :edit_view => tab.click(view_of(1, 2))
    :rename_party => {
      tab.click("Parties and judges")
      tab.type(css("#appellant"), appellant)
    }
    :new_appeal => from_docket(tab, "New appeal")
    :copy_appeal => from_docket(tab, "Make a copy")
    :delete_appeal => delete_open(tab)
    :open_link => tab.visit(link_to(Appeal { ..Appeal.blank(), appellant }))
  }
}
