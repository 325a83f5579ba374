// Random sessions, compared with a plain model of each appeal's versions.
import random
import test_tabs { BrowserTab, css, open_tab }
import ./examples
import ./helpers { clear_storage, delete_open, from_docket, save_elsewhere, stored_docket }
import ./rules/appeal { Appeal }
import ./rules/docket { Docket, Entry }

with test_tabs

// What one tab has made of an appeal, oldest first, and which of those it last left in place.
data Versions { all: List<Appeal>, at: Int }
data Model { docket: Docket, chosen: Int = 0, made: Map<Int, Versions> = Map() }

fn Model.shown(self) -> Entry { @docket.entry_or_first(@chosen) }

// Undo and Redo reach the open appeal's own versions, unless someone else has changed it since.
fn Model.versions(self) -> Versions {
  shown = @shown()
  if @made.get(shown.id) is some(own) and own.all[own.at] == shown.appeal { return own }
  Versions { all: [shown.appeal], at: 0 }
}

fn Model.put(edit self, version: Appeal) {
  id = @shown().id
  for edit entry in @docket.entries {
    if entry.id == id { entry.appeal = version }
  }
}

fn Model.leave(edit self, versions: Versions) {
  @put(versions.all[versions.at])
  @made[@shown().id] = versions
}

type Step =
  | retitle
  | undo
  | redo
  | open
  | add
  | delete
  | others_edit
  | missed_edit
  | storage_cleared

fn take_step(tab: BrowserTab, edit model: Model, step: Step, word: Str, pick: Int) {
  Versions { all, at } = model.versions()
  place = pick % model.docket.entries.size
  match step {
    :retitle => {
      tab.focus("Share")
      tab.type(css("#appellant"), word)
      model.leave(Versions {
        all: all[..at + 1] + [Appeal { ..all[at], appellant: word }],
        at: at + 1,
      })
    }
    :undo => if at > 0 {
      tab.click("Undo")
      model.leave(Versions { all, at: at - 1 })
    }
    :redo => if at + 1 < all.size {
      tab.click("Redo")
      model.leave(Versions { all, at: at + 1 })
    }
    :open => {
      tab.click("Appeals")
      tab.click(css("[role=menuitemradio]:nth-child({place + 1})"))
      model.chosen = model.docket.entries[place].id
    }
    :add => {
      from_docket(tab, "New appeal")

      // The page chooses the id.
      model.docket.next_id =
        (tab.stored(:local, "last-opened") else "").to_int() else panic("it's saved")
      model.chosen = model.docket.add(Appeal.blank())
    }
    :delete => {
      delete_open(tab)
      _ = model.made.swap_remove(model.shown().id)
      model.docket.remove(model.shown().id)
    }
    :others_edit => {
      model.docket.entries[place].appeal.respondent = word
      save_elsewhere(tab, model.docket.entries[place].id, model.docket.entries[place].appeal)
    }
    :missed_edit => {
      // Whichever of these the tab then tries, the other tab's version stands.
      model.put(Appeal { ..all[at], respondent: word })
      save_elsewhere(tab, model.shown().id, model.shown().appeal, is_heard: false)
      if at > 0 { tab.click("Undo") } else { tab.click("Add a judge") }
      _ = model.made.swap_remove(model.shown().id)
    }
    :storage_cleared => {
      model.docket = examples.starting_docket()
      clear_storage(tab)
    }
  }
}

test "whatever is done, here or elsewhere, Undo steps through the open appeal's own versions" {
  set_time_limit(120s)
  steps = Step.all.list() + [Step.retitle, :retitle, :undo, :undo, :add].list()
  for seed in 0..4 {
    var rng = random.new(u64(seed)), model = Model { docket: examples.starting_docket() }
    tab = open_tab("/", browser: "writer {seed}")
    tab.click("Parties and judges")
    for count in 0..40 {
      take_step(tab, edit model, steps[rng.below(steps.size)], "w{count}", rng.below(60))
      Versions { all, at } = model.versions()
      expect tab.value(css("#appellant")) == all[at].appellant
      expect (tab.is_enabled("Undo"), tab.is_enabled("Redo")) == (at > 0, at + 1 < all.size)
      expect stored_docket(tab) == model.docket
    }

    tab.close()
  }
}
