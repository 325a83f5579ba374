import json
import random
import test_tabs { BrowserTab, css, open_blank_tab, open_tab, role, wait }
import ./helpers {
  case_name, from_docket, link_to, open_appeal, rows, said, save_elsewhere, view_of, winners,
}
import ./rules/docket { Entry, to_json }
import ./rules/records { Record, Records, lay_over }

with test_tabs

fn listed(tab: BrowserTab) -> List<Text> {
  tab.click("Appeals")
  names = tab.texts(role(:menuitemradio))
  tab.press("escape")
  names
}

fn delete_open(tab: BrowserTab) {
  from_docket(tab, "Delete")
  tab.click("Delete")
}

fn storage_of(tab: BrowserTab) -> Map<Text, Text?> {
  Map.of(tab.stored_keys(:local), key => (key, tab.stored(:local, key)))
}

fn is_stored(tab: BrowserTab, words: Str) -> Bool {
  storage_of(tab).any((_, text) => (text else "").contains(words))
}

fn clear_storage(tab: BrowserTab) {
  for key in tab.stored_keys(:local) { tab.store(:local, key, none) }
}

test "the docket lists the examples, and flags those that are split" {
  tab = open_tab("/")
  expect listed(tab)
    == ["Okafor v. Harbor Ferries Split", "Marsh v. Lindqvist Split", "Vance v. City of Alder"]
}

test "a reload keeps the views and the open appeal" {
  tab = open_appeal("Marsh")
  tab.click(view_of(1, 2))
  before = rows(tab)
  tab.reload()
  expect case_name(tab) == "Marsh v. Lindqvist" and rows(tab) == before
  expect winners(tab) == ["Lindqvist wins", "Lindqvist wins"]
}

test "Undo and Redo step through changes, but not into another appeal" {
  tab = open_tab("/")
  before = rows(tab)
  expect tab.is_disabled("Undo")
  tab.click("Apply for Okafor, judge by judge")
  tab.press("ctrl+z")
  expect rows(tab) == before and tab.is_disabled("Undo")
  tab.click("Redo")
  expect winners(tab) == ["Okafor wins", "Okafor wins"]
  from_docket(tab, "Marsh")
  expect tab.is_disabled("Undo") and tab.is_disabled("Redo")
}

test "Undo can't put a deleted appeal in the place of another" {
  tab = open_tab("/")
  tab.click(view_of(1, 2))
  delete_open(tab)
  expect case_name(tab) == "Marsh v. Lindqvist" and tab.is_disabled("Undo")
}

test "Undo can't put another appeal in the place of a new one, after the storage was cleared" {
  tab = open_tab("/")
  from_docket(tab, "New appeal")
  clear_storage(tab)
  tab.click("Clear all views")
  from_docket(tab, "New appeal")
  expect case_name(tab) == "Appellant v. Respondent" and tab.is_disabled("Undo")
}

test "cleared views can be brought back after a look at another appeal, or another tab's work on one" {
  (tab, other) = (open_tab("/"), open_tab("/"))
  tab.click("Parties and judges")
  tab.click("Clear all views")
  from_docket(tab, "Marsh")
  from_docket(tab, "Okafor")
  from_docket(other, "Vance")
  other.click(view_of(1, 2))
  expect tab.is_enabled("Undo")
  tab.click("Undo")
  expect winners(tab) == ["Harbor Ferries wins", "Okafor wins"]
}

test "typing is a step of its own in each field, and after any other change" {
  tab = open_tab("/")
  tab.click("Parties and judges")
  tab.type(css("#appellant"), "Ng")
  tab.type(css("#respondent"), "Ruiz")
  tab.click("Add a judge")
  tab.type(css("#respondent"), "Sato")
  tab.click("Undo")
  expect case_name(tab) == "Ng v. Ruiz" and tab.is_visible("Name of judge 6")
  for _ in 0..2 { tab.click("Undo") }
  expect case_name(tab) == "Ng v. Harbor Ferries"
}

test "Undo brings back facts that were written earlier, and then typed over" {
  tab = open_tab("/")
  tab.click("Parties and judges")
  tab.type("Facts", "A fence moved.")
  tab.click("Views and counts")
  tab.click("Parties and judges")
  tab.type("Facts", "x")
  tab.click("Undo")
  expect tab.value("Facts") == "A fence moved."
}

type Slip = typed_over | pasted_over | added_on_return

test "in every field, one Undo takes back a slip and keeps what was written before it" {
  set_time_limit(120s)
  for field in ["#appellant", "#respondent", "textarea", "#judge-2", "#wording"] {
    tab = open_tab("/", browser: field)
    tab.click(if field == "#wording" { "Edit the outline" } else { "Parties and judges" })
    for slip in Slip.all {
      written = "Draft {Int(slip)}"
      tab.type(css(field), written)
      match slip {
        :typed_over => tab.type(css(field), "x")
        :pasted_over => {
          tab.press("ctrl+a")
          tab.paste(css(field), "Some longer words")
        }
        :added_on_return => {
          tab.focus("Share")
          tab.press_in(css(field), "x")
        }
      }

      expect tab.value(css(field)) != written
      tab.click("Undo")
      expect tab.value(css(field)) == written
    }
  }
}

test "Redo has two shortcuts, and the Y in one of them isn't taken for a view" {
  tab = open_tab("/")
  tab.click(view_of(1, 2))
  changed = rows(tab)
  tab.focus(view_of(5, 2))
  for keys in ["ctrl+y", "ctrl+shift+z"] {
    tab.press("ctrl+z")
    expect rows(tab) != changed
    tab.press(keys)
    expect rows(tab) == changed
  }
}

test "a copy is changed without its original" {
  tab = open_tab("/")
  before = rows(tab)
  from_docket(tab, "Make a copy")
  expect case_name(tab) == "Okafor v. Harbor Ferries (copy)"
  tab.click(view_of(1, 2))
  tab.click("Appeals")
  tab.click(role(:menuitemradio, "Okafor v. Harbor Ferries Split"))
  expect rows(tab) == before
}

test "deleting asks first, and deleting the last appeal leaves a blank one" {
  tab = open_tab("/")
  from_docket(tab, "Delete")
  tab.click("Cancel")
  expect listed(tab).size == 3
  for _ in 0..3 { delete_open(tab) }
  expect listed(tab) == ["Appellant v. Respondent"]
  expect winners(tab) == ["No winner", "No winner"]
}

test "two tabs work at once without losing each other's changes" {
  (first, second) = (open_tab("/"), open_tab("/"))
  from_docket(second, "Marsh")
  expect case_name(first) == "Okafor v. Harbor Ferries"
  first.click(view_of(1, 2))
  second.click(view_of(1, 3))
  from_docket(second, "Okafor")
  expect second.texts(view_of(1, 2)) == ["No"]

  // The first tab's Undo would now erase the second's change.
  first.click(view_of(3, 2))
  second.click(view_of(2, 2))
  expect first.is_disabled("Undo") and rows(first) == rows(second)

  delete_open(second)
  expect case_name(first) == "Marsh v. Lindqvist" and first.texts(view_of(1, 3)) == ["No"]
}

test "a tab that missed another's work on its appeal doesn't write over it" {
  tab = open_tab("/")
  save_elsewhere(tab, 0, Appeal { ..examples.ferry(), respondent: "Strait Lines" }, is_heard: false)
  tab.click(view_of(1, 2))
  expect case_name(tab) == "Okafor v. Strait Lines"
  expect tab.has_text(css(".toast"), "changed in another tab")
  tab.click(view_of(1, 2))
  tab.reload()
  expect case_name(tab) == "Okafor v. Strait Lines" and tab.texts(view_of(1, 2)) == ["No"]
}

test "saved text that can't be read is reported, and is kept" {
  tab = open_blank_tab()
  tab.store(:local, "docket", "not a docket")
  tab.visit("/")
  expect tab.has_text(css("main .alert"), "couldn’t be read")
  tab.click(view_of(1, 2))
  expect tab.stored(:local, "docket.unread") == "not a docket"
}

test "an appeal that can't be read is reported and kept, and the others are still there" {
  tab = open_blank_tab()
  tab.store(:local, "docket/7", "not an appeal")
  save_elsewhere(tab, 8, against_ferries("Ames"))
  tab.visit("/")
  expect tab.has_text(
    css("main .alert"),
    "Some of the appeals saved in this browser couldn’t be read",
  )
  expect appellants(tab) == ["Okafor", "Marsh", "Vance", "Ames"]
  tab.click(view_of(1, 2))
  expect tab.stored(:local, "docket.unread/7") == "not an appeal"
  tab.reload()
  expect tab.count(css("main .alert")) == 0
}

test "if no appeal can be read, the page starts again from the examples, and writes over none" {
  tab = open_blank_tab()
  tab.store(:local, "docket/0", "not an appeal")
  tab.visit("/")
  expect tab.has_text(css("main .alert"), "started again from the examples")
  tab.click(view_of(1, 2))
  expect tab.stored(:local, "docket.unread/0") == "not an appeal"
  tab.reload()
  expect tab.texts(view_of(1, 2)) == ["No"]
}

fn against_ferries(appellant: Str) -> Appeal {
  Appeal { ..Appeal.blank(), appellant, respondent: "Harbor Ferries" }
}

fn appellants(tab: BrowserTab) -> List<Text> { listed(tab).map(name => Text(name.cut(' ').0)) }

test "appeals that were all saved under one key open in order, and can be changed and deleted" {
  var earlier = examples.starting_docket()
  earlier.remove(1)
  edit okafor = earlier.entries[0].appeal
  settling.toggle(edit okafor, settling.views_of_judge(okafor, 3))
  ames = earlier.add(against_ferries("Ames"))
  tab = open_blank_tab()
  tab.store(:local, "docket", to_json(earlier))
  tab.store(:local, "last-opened", "{ames}")
  tab.visit("/")
  expect appellants(tab) == ["Okafor", "Vance", "Ames"]
  expect case_name(tab) == "Ames v. Harbor Ferries"
  from_docket(tab, "Okafor")
  expect tab.count(css(".settled")) == 6 and tab.count(css("[id^=view-3-].settled")) == 6

  // Boyd's tab hasn't heard of the change to Okafor.
  other = open_tab("/")
  earlier.entries[0].appeal.views[Cell { judge: 5, point: 2 }] = :yes
  save_elsewhere(other, 0, earlier.entries[0].appeal, is_heard: false)
  other.visit(link_to(against_ferries("Boyd")))
  from_docket(other, "Vance")
  expect is_stored(other, "cellist")
  delete_open(other)
  expect not is_stored(other, "cellist")
  other.reload()
  expect appellants(other) == ["Okafor", "Ames", "Boyd"]
  expect other.texts(view_of(5, 2)) == ["Yes"] and other.count(css(".settled")) == 6
}

test "when storage is full, the page says so and goes on working" {
  tab = open_tab("/")
  tab.set_storage_full(true)
  tab.click("Apply for Okafor, judge by judge")
  expect winners(tab) == ["Okafor wins", "Okafor wins"]
  expect tab.has_text(role(:alert), "save") and said(tab).contains("couldn’t be saved")
  tab.click("Undo")
  expect winners(tab) == ["Harbor Ferries wins", "Okafor wins"]
}

test "opening a link doesn't hide that the saved appeals couldn't be read" {
  tab = open_blank_tab()
  tab.store(:local, "docket", "not a docket")
  tab.visit(link_to(Appeal.blank()))
  expect tab.count(role(:alert), showing: "couldn’t be read") == 1
}

test "the page goes on saying that changes aren't saved, for as long as they aren't" {
  tab = open_tab("/")
  tab.set_storage_full(true)
  tab.click(view_of(1, 2))
  if tab.count(role(:button, "Dismiss")) > 0 { tab.click("Dismiss") }
  tab.click(view_of(2, 2))
  expect tab.count(role(:alert), showing: "saved") == 1
}

type Save = edit_view | rename_party | new_appeal | copy_appeal | delete_appeal | open_link

// Saves from the open appeal. A party that's renamed, or that comes by link, is called `appellant`.
fn save_by(tab: BrowserTab, save: Save, appellant: Str) {
  match save {
    :edit_view => tab.click(view_of(1, 2))
    :rename_party => {
      tab.click("Parties and judges")
      tab.type(css("#appellant"), appellant)
    }
    :new_appeal => from_docket(tab, "New appeal")
    :copy_appeal => from_docket(tab, "Make a copy")
    :delete_appeal => delete_open(tab)
    :open_link => tab.visit(link_to(Appeal { ..Appeal.blank(), appellant }))
  }
}

type Trouble = no_trouble | unreadable | full | full_at_first | full_while_another_saved

test "after any save and any trouble, the page warns just when something isn't kept" {
  set_time_limit(240s)
  for trouble in Trouble.all {
    for save in Save.all {
      tab = open_blank_tab(browser: "{trouble.name} {save.name}")
      if trouble == :unreadable { tab.store(:local, "docket", "not a docket") }
      tab.visit("/")
      tab.set_storage_full(trouble is :full | :full_at_first | :full_while_another_saved)
      save_by(tab, save, "Ames")
      if trouble == :full_while_another_saved { save_elsewhere(tab, 0, examples.ferry()) }

      // The toasts go by themselves, which leaves only the notice of a failed save to dismiss.
      wait(10s)
      if tab.count(role(:button, "Dismiss")) > 0 { tab.click("Dismiss") }
      tab.set_storage_full(trouble == :full)
      tab.click("Parties and judges")
      tab.type(css("#appellant"), "Ng")
      is_kept = is_stored(tab, `"Ng"`)

      // A change to Okafor that's still waiting mustn't replace the other tab's version.
      is_edit = save is :edit_view | :rename_party
      is_outrun = trouble == :full_while_another_saved and (is_edit or save == :delete_appeal)
      expect is_kept == not (trouble == :full or (is_outrun and is_edit))
      expect not is_outrun or stored_docket(tab).entries[0].appeal == examples.ferry()
      expect tab.count(role(:alert), showing: "aren’t being saved") == Int(not is_kept or is_outrun)
      expect tab.count(role(:alert), showing: "couldn’t be read") == Int(trouble == :unreadable)
      tab.close()
    }
  }
}

// The names to list after a save, given the open appeal's name before it and after it.
fn names_left_by(save: Save, before: Str, after: Str) -> List<Text> {
  match save {
    :edit_view | :rename_party => [after]
    :delete_appeal => []
    :new_appeal | :copy_appeal | :open_link => [before, after]
  }
}

// Tabs that save at the same moment can't see each other's writes, and the later write to a key
// stands. So each tab here has a browser of its own, and the second is then given the first's
// writes.
test "whatever two tabs save at the same moment, both saves are kept and no other appeal changes" {
  set_time_limit(480s)

  // The list of appeals shows a party's new name, but wouldn't show a changed view.
  saves = Save.all.filter(save => save != :edit_view)
  for has_saved in [false, true] {
    for (first, second) in saves.flat_map(one => saves.map(other => (one, other))) {
      tabs = [1, 2].map(
        number => open_blank_tab(browser: "{has_saved} {first.name} {second.name} {number}")
      )
      for tab in tabs {
        if has_saved {
          tab.store(:local, "docket", to_json(examples.starting_docket()))
        }

        tab.visit("/")
      }

      from_docket(tabs[1], "Marsh")
      before = storage_of(tabs[0])
      save_by(tabs[0], first, "Ames")
      save_by(tabs[1], second, "Boyd")
      (after, shown) = (storage_of(tabs[0]), case_name(tabs[1]))
      wanted = names_left_by(first, "Okafor v. Harbor Ferries", case_name(tabs[0]))
        + names_left_by(second, "Marsh v. Lindqvist", shown)
      for key in before.keys() + after.keys() {
        if after.get(key) != before.get(key) {
          tabs[1].store(:local, key, tabs[0].stored(:local, key))
        }
      }

      expect second == :delete_appeal or case_name(tabs[1]) == shown
      tabs[1].reload()
      expect listed(tabs[1]).map(name => name.replace(" Split", "")).sorted()
        == (wanted + ["Vance v. City of Alder"]).sorted()
      for tab in tabs { tab.close() }
    }
  }
}

// What one tab has made of an appeal, oldest first, and which of those it last left in place.
data Versions { all: List<Appeal>, at: Int }
data Model { docket: Docket, chosen: Int = 0, made: Map<Int, Versions> = Map() }

fn Model.shown(self) -> Entry { @docket.entry(@chosen) }

// Undo and Redo reach the open appeal's own versions, unless someone else has changed it since.
fn Model.versions(self) -> Versions {
  shown = @shown()
  if @made.get(shown.id) is some(own) and own.all[own.at] == shown.appeal { return own }
  Versions { all: [shown.appeal], at: 0 }
}

fn Model.put(edit self, version: Appeal) {
  id = @shown().id
  for edit entry in @docket.entries {
    if entry.id == id { entry.appeal = version }
  }
}

fn Model.leave(edit self, versions: Versions) {
  @put(versions.all[versions.at])
  @made[@shown().id] = versions
}

fn stored_docket(tab: BrowserTab) -> Docket {
  var records = Records()
  for key, text in storage_of(tab) {
    id = key.strip_prefix("docket/")?.to_int() else continue
    records[id] = json.try_decode<Record>(text else "") else panic("the page wrote this")
  }

  lay_over(examples.starting_docket(), records)
}

type Step =
  | retitle
  | undo
  | redo
  | open
  | add
  | delete
  | others_edit
  | missed_edit
  | storage_cleared

fn take_step(tab: BrowserTab, edit model: Model, step: Step, word: Str, pick: Int) {
  Versions { all, at } = model.versions()
  place = pick % model.docket.entries.size
  match step {
    :retitle => {
      tab.focus("Share")
      tab.type(css("#appellant"), word)
      model.leave(Versions {
        all: all[..at + 1] + [Appeal { ..all[at], appellant: word }],
        at: at + 1,
      })
    }
    :undo => if at > 0 {
      tab.click("Undo")
      model.leave(Versions { all, at: at - 1 })
    }
    :redo => if at + 1 < all.size {
      tab.click("Redo")
      model.leave(Versions { all, at: at + 1 })
    }
    :open => {
      tab.click("Appeals")
      tab.click(css("[role=menuitemradio]:nth-child({place + 1})"))
      model.chosen = model.docket.entries[place].id
    }
    :add => {
      from_docket(tab, "New appeal")

      // The page chooses the id.
      model.docket.next_id =
        (tab.stored(:local, "last-opened") else "").to_int() else panic("it's saved")
      model.chosen = model.docket.add(Appeal.blank())
    }
    :delete => {
      delete_open(tab)
      _ = model.made.swap_remove(model.shown().id)
      model.docket.remove(model.shown().id)
    }
    :others_edit => {
      model.docket.entries[place].appeal.respondent = word
      save_elsewhere(tab, model.docket.entries[place].id, model.docket.entries[place].appeal)
    }
    :missed_edit => {
      // Whichever of these the tab then tries, the other tab's version stands.
      model.put(Appeal { ..all[at], respondent: word })
      save_elsewhere(tab, model.shown().id, model.shown().appeal, is_heard: false)
      if at > 0 { tab.click("Undo") } else { tab.click("Add a judge") }
      _ = model.made.swap_remove(model.shown().id)
    }
    :storage_cleared => {
      model.docket = examples.starting_docket()
      clear_storage(tab)
    }
  }
}

test "whatever is done, here or elsewhere, Undo steps through the open appeal's own versions" {
  set_time_limit(120s)
  steps = Step.all.list() + [Step.retitle, :retitle, :undo, :undo, :add].list()
  for seed in 0..4 {
    var rng = random.new(u64(seed)), model = Model { docket: examples.starting_docket() }
    tab = open_tab("/", browser: "writer {seed}")
    tab.click("Parties and judges")
    for count in 0..40 {
      take_step(tab, edit model, steps[rng.below(steps.size)], "w{count}", rng.below(60))
      Versions { all, at } = model.versions()
      expect tab.value(css("#appellant")) == all[at].appellant
      expect (tab.is_enabled("Undo"), tab.is_enabled("Redo")) == (at > 0, at + 1 < all.size)
      expect stored_docket(tab) == model.docket
    }

    tab.close()
  }
}
