// What's kept in the browser, even if its storage is damaged or full.
import test_tabs { BrowserTab, css, open_blank_tab, open_tab, role, wait }
import ./examples
import ./helpers {
  Save, case_name, delete_open, from_docket, link_to, listed, open_appeal, rows, said, save_by,
  save_elsewhere, storage_of, stored_docket, view_of, winners,
}
import ./rules/appeal { Appeal }
import ./rules/settling
import ./rules/views { Cell }

with test_tabs

type Trouble = no_trouble | unreadable | full | full_at_first | full_while_another_saved

fn is_stored(tab: BrowserTab, words: Str) -> Bool {
  storage_of(tab).any((_, text) => (text else "").contains(words))
}

fn against_ferries(appellant: Str) -> Appeal {
  Appeal { ..Appeal.blank(), appellant, respondent: "Harbor Ferries" }
}

fn appellants(tab: BrowserTab) -> List<Text> { listed(tab).map(name => Text(name.cut(' ').0)) }

test "a reload keeps the views and the open appeal" {
  tab = open_appeal("Marsh")
  tab.click(view_of(1, 2))
  before = rows(tab)
  tab.reload()
  expect case_name(tab) == "Marsh v. Lindqvist" and rows(tab) == before
  expect winners(tab) == ["Lindqvist wins", "Lindqvist wins"]
}

test "appeals that were all saved under one key open in order, and can be changed and deleted" {
  var earlier = examples.starting_docket()
  earlier.remove(1)
  edit okafor = earlier.entries[0].appeal
  settling.toggle(edit okafor, settling.views_of_judge(okafor, 3))
  ames = earlier.add(against_ferries("Ames"))
  tab = open_blank_tab()
  tab.store(:local, "docket", to_json(earlier))
  tab.store(:local, "last-opened", "{ames}")
  tab.visit("/")
  expect appellants(tab) == ["Okafor", "Vance", "Ames"]
  expect case_name(tab) == "Ames v. Harbor Ferries"
  from_docket(tab, "Okafor")
  expect tab.count(css(".settled")) == 6 and tab.count(css("[id^=view-3-].settled")) == 6

  // Boyd's tab hasn't heard of the change to Okafor.
  other = open_tab("/")
  earlier.entries[0].appeal.views[Cell { judge: 5, point: 2 }] = :yes
  save_elsewhere(other, 0, earlier.entries[0].appeal, is_heard: false)
  other.visit(link_to(against_ferries("Boyd")))
  from_docket(other, "Vance")
  expect is_stored(other, "cellist")
  delete_open(other)
  expect not is_stored(other, "cellist")
  other.reload()
  expect appellants(other) == ["Okafor", "Ames", "Boyd"]
  expect other.texts(view_of(5, 2)) == ["Yes"] and other.count(css(".settled")) == 6
}

test "saved text that can't be read is reported, and is kept" {
  tab = open_blank_tab()
  tab.store(:local, "docket", "not a docket")
  tab.visit("/")
  expect tab.has_text(css("main .alert"), "couldn’t be read")
  tab.click(view_of(1, 2))
  expect tab.stored(:local, "docket.unread") == "not a docket"
}

test "an appeal that can't be read is reported and kept, and the others are still there" {
  tab = open_blank_tab()
  tab.store(:local, "docket/7", "not an appeal")
  save_elsewhere(tab, 8, against_ferries("Ames"))
  tab.visit("/")
  expect tab.has_text(
    css("main .alert"),
    "Some of the appeals saved in this browser couldn’t be read",
  )
  expect appellants(tab) == ["Okafor", "Marsh", "Vance", "Ames"]
  tab.click(view_of(1, 2))
  expect tab.stored(:local, "docket.unread/7") == "not an appeal"
  tab.reload()
  expect tab.count(css("main .alert")) == 0
}

test "an appeal that turns up unreadable is reported at once, and until the page is reloaded" {
  warning: List<Text> = [
    "Some of the appeals saved in this browser couldn’t be read, so they’re missing or out of date.",
  ]
  tab = open_tab("/")
  tab.press_in(view_of(1, 2), "n")
  tab.store(:local, "docket/3", "not an appeal")
  expect tab.texts(css("main .alert")) == warning
  tab.press_in(view_of(2, 2), "n")
  expect tab.texts(css("main .alert")) == warning
  tab.reload()
  expect tab.count(css("main .alert")) == 0
  expect tab.texts(view_of(1, 2)) == ["No"] and tab.texts(view_of(2, 2)) == ["No"]
  expect tab.stored(:local, "docket.unread/3") == "not an appeal"
}

test "if no appeal can be read, the page starts again from the examples, and writes over none" {
  tab = open_blank_tab()
  tab.store(:local, "docket/0", "not an appeal")
  tab.visit("/")
  expect tab.has_text(css("main .alert"), "started again from the examples")
  tab.click(view_of(1, 2))
  expect tab.stored(:local, "docket.unread/0") == "not an appeal"
  tab.reload()
  expect tab.texts(view_of(1, 2)) == ["No"]
}

test "opening a link doesn't hide that the saved appeals couldn't be read" {
  tab = open_blank_tab()
  tab.store(:local, "docket", "not a docket")
  tab.visit(link_to(Appeal.blank()))
  expect tab.count(role(:alert), showing: "couldn’t be read") == 1
}

test "when storage is full, the page says so and goes on working" {
  tab = open_tab("/")
  tab.set_storage_full(true)
  tab.click("Apply for Okafor, judge by judge")
  expect winners(tab) == ["Okafor wins", "Okafor wins"]
  expect tab.has_text(role(:alert), "save") and said(tab).contains("couldn’t be saved")
  tab.click("Undo")
  expect winners(tab) == ["Harbor Ferries wins", "Okafor wins"]
}

test "the page goes on saying that changes aren't saved, for as long as they aren't" {
  tab = open_tab("/")
  tab.set_storage_full(true)
  tab.click(view_of(1, 2))
  if tab.count(role(:button, "Dismiss")) > 0 { tab.click("Dismiss") }
  tab.click(view_of(2, 2))
  expect tab.count(role(:alert), showing: "saved") == 1
}

test "after any save and any trouble, the page warns just when something isn't kept" {
  set_time_limit(240s)
  for trouble in Trouble.all {
    for save in Save.all {
      tab = open_blank_tab(browser: "{trouble.name} {save.name}")
      if trouble == :unreadable { tab.store(:local, "docket", "not a docket") }
      tab.visit("/")
      tab.set_storage_full(trouble is :full | :full_at_first | :full_while_another_saved)
      save_by(tab, save, "Ames")
      if trouble == :full_while_another_saved { save_elsewhere(tab, 0, examples.ferry()) }

      // The toasts go by themselves, which leaves only the notice of a failed save to dismiss.
      wait(10s)
      if tab.count(role(:button, "Dismiss")) > 0 { tab.click("Dismiss") }
      tab.set_storage_full(trouble == :full)
      tab.click("Parties and judges")
      tab.type(css("#appellant"), "Ng")
      is_kept = is_stored(tab, `"Ng"`)

      // A change to Okafor that's still waiting mustn't replace the other tab's version.
      is_edit = save is :edit_view | :rename_party
      is_outrun = trouble == :full_while_another_saved and (is_edit or save == :delete_appeal)
      expect is_kept == not (trouble == :full or (is_outrun and is_edit))
      expect not is_outrun or stored_docket(tab).entries[0].appeal == examples.ferry()
      expect tab.count(role(:alert), showing: "aren’t being saved") == Int(not is_kept or is_outrun)
      expect tab.count(role(:alert), showing: "couldn’t be read") == Int(trouble == :unreadable)
      tab.close()
    }
  }
}
