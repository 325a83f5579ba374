import random
import test_tabs { BrowserTab, css, open_blank_tab, open_tab, role, wait }
import ./helpers {
  Save, case_name, clear_storage, delete_open, from_docket, listed, rows, save_by, save_elsewhere,
  storage_of, stored_docket, view_of, winners,
}
import ./rules/docket { Entry, to_json }

with test_tabs

test "Undo and Redo step through changes, but not into another appeal" {
  tab = open_tab("/")
  before = rows(tab)
  expect tab.is_disabled("Undo")
  tab.click("Apply for Okafor, judge by judge")
  tab.press("ctrl+z")
  expect rows(tab) == before and tab.is_disabled("Undo")
  tab.click("Redo")
  expect winners(tab) == ["Okafor wins", "Okafor wins"]
  from_docket(tab, "Marsh")
  expect tab.is_disabled("Undo") and tab.is_disabled("Redo")
}

test "Undo can't put a deleted appeal in the place of another" {
  tab = open_tab("/")
  tab.click(view_of(1, 2))
  delete_open(tab)
  expect case_name(tab) == "Marsh v. Lindqvist" and tab.is_disabled("Undo")
}

test "Undo can't put another appeal in the place of a new one, after the storage was cleared" {
  tab = open_tab("/")
  from_docket(tab, "New appeal")
  clear_storage(tab)
  tab.click("Clear all views")
  from_docket(tab, "New appeal")
  expect case_name(tab) == "Appellant v. Respondent" and tab.is_disabled("Undo")
}

test "cleared views can be brought back after a look at another appeal, or another tab's work on one" {
  (tab, other) = (open_tab("/"), open_tab("/"))
  tab.click("Parties and judges")
  tab.click("Clear all views")
  from_docket(tab, "Marsh")
  from_docket(tab, "Okafor")
  from_docket(other, "Vance")
  other.click(view_of(1, 2))
  expect tab.is_enabled("Undo")
  tab.click("Undo")
  expect winners(tab) == ["Harbor Ferries wins", "Okafor wins"]
}

test "typing is a step of its own in each field, and after any other change" {
  tab = open_tab("/")
  tab.click("Parties and judges")
  tab.type(css("#appellant"), "Ng")
  tab.type(css("#respondent"), "Ruiz")
  tab.click("Add a judge")
  tab.type(css("#respondent"), "Sato")
  tab.click("Undo")
  expect case_name(tab) == "Ng v. Ruiz" and tab.is_visible("Name of judge 6")
  for _ in 0..2 { tab.click("Undo") }
  expect case_name(tab) == "Ng v. Harbor Ferries"
}

test "Undo brings back facts that were written earlier, and then typed over" {
  tab = open_tab("/")
  tab.click("Parties and judges")
  tab.type("Facts", "A fence moved.")
  tab.click("Views and counts")
  tab.click("Parties and judges")
  tab.type("Facts", "x")
  tab.click("Undo")
  expect tab.value("Facts") == "A fence moved."
}

type Slip = typed_over | pasted_over | added_on_return

test "in every field, one Undo takes back a slip and keeps what was written before it" {
  set_time_limit(120s)
  for field in ["#appellant", "#respondent", "textarea", "#judge-2", "#wording"] {
    tab = open_tab("/", browser: field)
    tab.click(if field == "#wording" { "Edit the outline" } else { "Parties and judges" })
    for slip in Slip.all {
      written = "Draft {Int(slip)}"
      tab.type(css(field), written)
      match slip {
        :typed_over => tab.type(css(field), "x")
        :pasted_over => {
          tab.press("ctrl+a")
          tab.paste(css(field), "Some longer words")
        }
        :added_on_return => {
          tab.focus("Share")
          tab.press_in(css(field), "x")
        }
      }

      expect tab.value(css(field)) != written
      tab.click("Undo")
      expect tab.value(css(field)) == written
    }
  }
}

test "Redo has two shortcuts, and the Y in one of them isn't taken for a view" {
  tab = open_tab("/")
  tab.click(view_of(1, 2))
  changed = rows(tab)
  tab.focus(view_of(5, 2))
  for keys in ["ctrl+y", "ctrl+shift+z"] {
    tab.press("ctrl+z")
    expect rows(tab) != changed
    tab.press(keys)
    expect rows(tab) == changed
  }
}

test "two tabs work at once without losing each other's changes" {
  (first, second) = (open_tab("/"), open_tab("/"))
  from_docket(second, "Marsh")
  expect case_name(first) == "Okafor v. Harbor Ferries"
  first.click(view_of(1, 2))
  second.click(view_of(1, 3))
  from_docket(second, "Okafor")
  expect second.texts(view_of(1, 2)) == ["No"]

  // The first tab's Undo would now erase the second's change.
  first.click(view_of(3, 2))
  second.click(view_of(2, 2))
  expect first.is_disabled("Undo") and rows(first) == rows(second)

  delete_open(second)
  expect case_name(first) == "Marsh v. Lindqvist" and first.texts(view_of(1, 3)) == ["No"]
}

test "a tab that missed another's work on its appeal doesn't write over it" {
  tab = open_tab("/")
  save_elsewhere(tab, 0, Appeal { ..examples.ferry(), respondent: "Strait Lines" }, is_heard: false)
  tab.click(view_of(1, 2))
  expect case_name(tab) == "Okafor v. Strait Lines"
  expect tab.has_text(css(".toast"), "changed in another tab")
  tab.click(view_of(1, 2))
  tab.reload()
  expect case_name(tab) == "Okafor v. Strait Lines" and tab.texts(view_of(1, 2)) == ["No"]
}

// The names to list after a save, given the open appeal's name before it and after it.
fn names_left_by(save: Save, before: Str, after: Str) -> List<Text> {
  match save {
    :edit_view | :rename_party => [after]
    :delete_appeal => []
    :new_appeal | :copy_appeal | :open_link => [before, after]
  }
}

// Tabs that save at the same moment can't see each other's writes, and the later write to a key
// stands. So each tab here has a browser of its own, and the second is then given the first's
// writes.
test "whatever two tabs save at the same moment, both saves are kept and no other appeal changes" {
  set_time_limit(480s)

  // The list of appeals shows a party's new name, but wouldn't show a changed view.
  saves = Save.all.filter(save => save != :edit_view)
  for has_saved in [false, true] {
    for (first, second) in saves.flat_map(one => saves.map(other => (one, other))) {
      tabs = [1, 2].map(
        number => open_blank_tab(browser: "{has_saved} {first.name} {second.name} {number}")
      )
      for tab in tabs {
        if has_saved {
          tab.store(:local, "docket", to_json(examples.starting_docket()))
        }

        tab.visit("/")
      }

      from_docket(tabs[1], "Marsh")
      before = storage_of(tabs[0])
      save_by(tabs[0], first, "Ames")
      save_by(tabs[1], second, "Boyd")
      (after, shown) = (storage_of(tabs[0]), case_name(tabs[1]))
      wanted = names_left_by(first, "Okafor v. Harbor Ferries", case_name(tabs[0]))
        + names_left_by(second, "Marsh v. Lindqvist", shown)
      for key in before.keys() + after.keys() {
        if after.get(key) != before.get(key) {
          tabs[1].store(:local, key, tabs[0].stored(:local, key))
        }
      }

      expect second == :delete_appeal or case_name(tabs[1]) == shown
      tabs[1].reload()
      expect listed(tabs[1]).map(name => name.replace(" Split", "")).sorted()
        == (wanted + ["Vance v. City of Alder"]).sorted()
      for tab in tabs { tab.close() }
    }
  }
}

// What one tab has made of an appeal, oldest first, and which of those it last left in place.
data Versions { all: List<Appeal>, at: Int }
data Model { docket: Docket, chosen: Int = 0, made: Map<Int, Versions> = Map() }

fn Model.shown(self) -> Entry { @docket.entry(@chosen) }

// Undo and Redo reach the open appeal's own versions, unless someone else has changed it since.
fn Model.versions(self) -> Versions {
  shown = @shown()
  if @made.get(shown.id) is some(own) and own.all[own.at] == shown.appeal { return own }
  Versions { all: [shown.appeal], at: 0 }
}

fn Model.put(edit self, version: Appeal) {
  id = @shown().id
  for edit entry in @docket.entries {
    if entry.id == id { entry.appeal = version }
  }
}

fn Model.leave(edit self, versions: Versions) {
  @put(versions.all[versions.at])
  @made[@shown().id] = versions
}

type Step =
  | retitle
  | undo
  | redo
  | open
  | add
  | delete
  | others_edit
  | missed_edit
  | storage_cleared

fn take_step(tab: BrowserTab, edit model: Model, step: Step, word: Str, pick: Int) {
  Versions { all, at } = model.versions()
  place = pick % model.docket.entries.size
  match step {
    :retitle => {
      tab.focus("Share")
      tab.type(css("#appellant"), word)
      model.leave(Versions {
        all: all[..at + 1] + [Appeal { ..all[at], appellant: word }],
        at: at + 1,
      })
    }
    :undo => if at > 0 {
      tab.click("Undo")
      model.leave(Versions { all, at: at - 1 })
    }
    :redo => if at + 1 < all.size {
      tab.click("Redo")
      model.leave(Versions { all, at: at + 1 })
    }
    :open => {
      tab.click("Appeals")
      tab.click(css("[role=menuitemradio]:nth-child({place + 1})"))
      model.chosen = model.docket.entries[place].id
    }
    :add => {
      from_docket(tab, "New appeal")

      // The page chooses the id.
      model.docket.next_id =
        (tab.stored(:local, "last-opened") else "").to_int() else panic("it's saved")
      model.chosen = model.docket.add(Appeal.blank())
    }
    :delete => {
      delete_open(tab)
      _ = model.made.swap_remove(model.shown().id)
      model.docket.remove(model.shown().id)
    }
    :others_edit => {
      model.docket.entries[place].appeal.respondent = word
      save_elsewhere(tab, model.docket.entries[place].id, model.docket.entries[place].appeal)
    }
    :missed_edit => {
      // Whichever of these the tab then tries, the other tab's version stands.
      model.put(Appeal { ..all[at], respondent: word })
      save_elsewhere(tab, model.shown().id, model.shown().appeal, is_heard: false)
      if at > 0 { tab.click("Undo") } else { tab.click("Add a judge") }
      _ = model.made.swap_remove(model.shown().id)
    }
    :storage_cleared => {
      model.docket = examples.starting_docket()
      clear_storage(tab)
    }
  }
}

test "whatever is done, here or elsewhere, Undo steps through the open appeal's own versions" {
  set_time_limit(120s)
  steps = Step.all.list() + [Step.retitle, :retitle, :undo, :undo, :add].list()
  for seed in 0..4 {
    var rng = random.new(u64(seed)), model = Model { docket: examples.starting_docket() }
    tab = open_tab("/", browser: "writer {seed}")
    tab.click("Parties and judges")
    for count in 0..40 {
      take_step(tab, edit model, steps[rng.below(steps.size)], "w{count}", rng.below(60))
      Versions { all, at } = model.versions()
      expect tab.value(css("#appellant")) == all[at].appellant
      expect (tab.is_enabled("Undo"), tab.is_enabled("Redo")) == (at > 0, at + 1 < all.size)
      expect stored_docket(tab) == model.docket
    }

    tab.close()
  }
}
