// How the appeals are kept in the browser. There are three kinds of key:
//
// - "docket/ID" has one appeal's record, which is the appeal itself or word that it was deleted.
// - "docket" is the old key, under which the page used to save every appeal. Its appeals aren't
//   moved, since other tabs may be starting too. A browser that lacks it has the examples instead.
// - "docket.unread" and "docket.unread/ID" have text from those keys that couldn't be read.
//
// The page's docket is the records, laid over the old key's appeals or the examples. A change reads
// the keys afresh, and writes a record for each appeal that it changed. A record that can't be
// written stays in this tab, and is tried again at each later change.
//
// storage.records has a key for each item too, but can't read the newest version just before it
// saves, which is how a late change is refused.
import json
import storage
import ./rules/docket { Docket }
import ./rules/json_text { to_json }
import ./rules/records { Record, Records, changed_records, lay_over }

const old_key = "docket"
const prefix = "docket/"
const unread_key = "docket.unread"

// How many of the saved appeals couldn't be read.
pub type Loss = some_appeals | every_appeal

// `on.failure` is called when saves begin to fail, and not again until they've all worked.
pub helper saved_docket(examples: Docket, on.outside_change, on.failure) {
  live old_or_examples = old_docket(examples, on.outside_change: on.outside_change())
  live keys = record_keys(on.outside_change: on.outside_change())
  live other_tabs = storage.watch(prefix, on.outside_change: read_again())

  pub live value = lay_over(@old_or_examples.value, @keys.newest)
  pub live has_failed = not @keys.unsaved.is_empty()

  pub live loss: Loss? = if not (@old_or_examples.is_unreadable or @keys.has_unreadable) {
    none
  } else if @old_or_examples.is_found or @keys.has_readable {
    :some_appeals
  } else {
    :every_appeal
  }

  // Changes the newest docket, and saves just the appeals that then differ.
  pub fn change<R: Owned>(make_change: fn(edit Docket) -> R) -> R {
    had_failed = @has_failed
    read_again()
    if @loss is not none { set_aside_unreadable() }

    var changed = copy @value
    outcome = make_change(edit changed)
    for id, record in changed_records(@value, changed) { @keys.queue(id, record) }

    write_unsaved()
    if @has_failed and not had_failed { on.failure() }
    outcome
  }

  fn read_again() {
    @old_or_examples.read_again()
    @keys.read_again()
  }

  fn set_aside_unreadable() {
    @old_or_examples.set_aside_unreadable()
    @keys.set_aside_unreadable()
    read_again()
  }

  fn write_unsaved() {
    for id, pending in copy @keys.unsaved {
      // A deleted appeal's words go from the old key too, which makes room for its record.
      if pending.record is :deleted { @old_or_examples.blank_out(id) }
      @keys.write(id, pending)
    }
  }
}

// The docket under the old key, or else the examples.
helper old_docket(examples: Docket, on.outside_change) {
  live slot = storage.slot(
    old_key,
    examples,
    to_text: to_json<Docket>,
    shows_notice: false,
    on.outside_change: on.outside_change(),
  )

  pub live value = @slot.value
  pub live is_found = @slot.found is not none
  pub live is_unreadable = @slot.is_unreadable

  pub fn read_again() { @slot.read_again() }

  pub fn blank_out(id: Int) {
    if @slot.found is some(found) and found.find(id) is not none {
      @slot.change(it => it.blank_out(id))
    }
  }

  pub fn set_aside_unreadable() {
    if @is_unreadable { move_text(old_key, unread_key) }
  }
}

// The text under an appeal's key, and its record unless that can't be read.
data Stored { text: Text, record: Record? }

// A record that's yet to be saved, and the only text that it may replace.
data Unsaved { record: Record, replaces: Text? }

// The records under the appeals' own keys, and those that are waiting to be written there.
helper record_keys(on.outside_change) {
  var stored = read_stored(Map())
  pub var unsaved = Map<Int, Unsaved>()

  pub live newest = newest_records(@stored, @unsaved)
  pub live has_readable = @stored.any((_, it) => it.record is not none)
  pub live has_unreadable = @stored.any((_, it) => it.record is none)

  pub fn read_again() {
    now = read_stored(@stored)
    if now == @stored { return }
    @stored = now
    on.outside_change()
  }

  // If an earlier record is still waiting, this one may replace only what that one could.
  pub fn queue(id: Int, record: Record) {
    replaces = readable_text(id)
    @unsaved.get_or_insert(id, Unsaved { record, replaces }).record = record
  }

  fn readable_text(id: Int) -> Text? {
    it = try @stored.get(id)
    if it.record is none { none } else { it.text }
  }

  // The record goes on waiting if the storage is full, or if another tab has written its key.
  pub fn write(id: Int, pending: Unsaved) {
    text = to_json(pending.record)

    // If the storage has been cleared meanwhile, there's no other version to protect.
    replaces = if @stored.has(id) { pending.replaces } else { none }
    if Storage.set_if_unchanged(:local, "{prefix}{id}", replaces, text) {
      @stored[id] = Stored { text, record: pending.record }
      _ = @unsaved.swap_remove(id)
    }
  }

  pub fn set_aside_unreadable() {
    for id, it in @stored {
      if it.record is none { move_text("{prefix}{id}", "{unread_key}/{id}") }
    }
  }
}

fn move_text(from: Str, to: Str) {
  text = Storage.get(:local, from) else return
  if Storage.set(:local, to, text) { _ = Storage.set(:local, from, none) }
}

// Only the texts that have changed are decoded.
fn read_stored(known: Map<Int, Stored>) -> Map<Int, Stored> {
  var stored = Map<Int, Stored>()
  for key in Storage.keys(:local) {
    id = key.strip_prefix(prefix)?.to_int() else continue
    text = Storage.get(:local, key) else continue
    stored[id] = if known.get(id) is some(it) and it.text == text {
      it
    } else {
      Stored { text, record: json.try_decode<Record>(text) }
    }
  }

  stored
}

fn newest_records(stored: Map<Int, Stored>, unsaved: Map<Int, Unsaved>) -> Records {
  var records = Records()
  for id, it in stored {
    if it.record is some(record) { records[id] = record }
  }

  for id, pending in unsaved { records[id] = pending.record }
  records
}
