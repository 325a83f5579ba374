// Keeps the docket in the browser, with a key for each appeal. storage.records has those too, but
// can't read the newest version just before it saves, which is how a late change is refused.
import json
import storage
import widgets/toasts
import ./rules/docket { Docket }
import ./rules/json_text { to_json }
import ./rules/records { Record, Records, changed_records, lay_over }

const first_key = "docket"
const prefix = "docket/"
const unread_key = "docket.unread"

// The text under an appeal's key, and its record unless that can't be read.
data Stored { text: Text, record: Record? }

// A record that's yet to be saved, and the only text that it may replace.
data Unsaved { record: Record, replaces: Text? }

// How many of the saved appeals couldn't be read.
pub type Loss = some_appeals | every_appeal

pub helper saved_docket(examples: Docket, on.outside_change) {
  // The page used to save every appeal under this one key. The records lie over what it left there,
  // so that nothing has to be moved while other tabs are starting too.
  live first = storage.slot(
    first_key,
    examples,
    to_text: to_json<Docket>,
    shows_notice: false,
    on.outside_change: on.outside_change(),
  )

  var stored = read_stored(Map())
  var unsaved = Map<Int, Unsaved>()
  live other_tabs = storage.watch(prefix, on.outside_change: read_again())

  pub live value = lay_over(@first.value, newest(@stored, @unsaved))
  pub live has_failed = not @unsaved.is_empty()

  live has_readable = @first.found is not none or @stored.any((_, it) => it.record is not none)
  live has_unreadable = @first.is_unreadable or @stored.any((_, it) => it.record is none)

  pub live loss: Loss? = if not @has_unreadable {
    none
  } else if @has_readable {
    :some_appeals
  } else {
    :every_appeal
  }

  // Changes the newest docket, and saves just the appeals that then differ.
  pub fn change<R: Owned>(make_change: fn(edit Docket) -> R) -> R {
    had_failed = @has_failed
    read_again()
    if @loss is not none { set_aside_unreadable() }

    var changed = copy @value
    outcome = make_change(edit changed)
    for id, record in changed_records(@value, changed) {
      replaces = readable_text(id)
      @unsaved.get_or_insert(id, Unsaved { record, replaces }).record = record
    }

    for id, pending in copy @unsaved { save(id, pending) }
    if @has_failed and not had_failed {
      toasts.show("Your changes couldn’t be saved on this device.", kind: :warning)
    }

    outcome
  }

  fn read_again() {
    @first.read_again()
    now = read_stored(@stored)
    if now == @stored { return }
    @stored = now
    on.outside_change()
  }

  fn readable_text(id: Int) -> Text? {
    it = try @stored.get(id)
    if it.record is none { none } else { it.text }
  }

  fn save(id: Int, pending: Unsaved) {
    // A deleted appeal's words are erased from the old key too, which makes room for its record.
    if pending.record is :deleted and @first.found is some(found) and found.find(id) is not none {
      @first.change(it => it.blank_out(id))
    }

    text = to_json(pending.record)

    // If the storage has been cleared meanwhile, there's no other version to protect.
    replaces = if @stored.has(id) { pending.replaces } else { none }
    if Storage.set_if_unchanged(:local, "{prefix}{id}", replaces, text) {
      @stored[id] = Stored { text, record: pending.record }
      _ = @unsaved.swap_remove(id)
    }
  }

  fn set_aside_unreadable() {
    if @first.is_unreadable { move_text(first_key, unread_key) }
    for id, it in @stored {
      if it.record is none { move_text("{prefix}{id}", "{unread_key}/{id}") }
    }

    read_again()
  }
}

fn move_text(from: Str, to: Str) {
  text = Storage.get(:local, from) else return
  if Storage.set(:local, to, text) { _ = Storage.set(:local, from, none) }
}

// Only the texts that have changed are decoded.
fn read_stored(known: Map<Int, Stored>) -> Map<Int, Stored> {
  var stored = Map<Int, Stored>()
  for key in Storage.keys(:local) {
    id = key.strip_prefix(prefix)?.to_int() else continue
    text = Storage.get(:local, key) else continue
    stored[id] = if known.get(id) is some(it) and it.text == text {
      it
    } else {
      Stored { text, record: json.try_decode<Record>(text) }
    }
  }

  stored
}

fn newest(stored: Map<Int, Stored>, unsaved: Map<Int, Unsaved>) -> Records {
  var records = Records()
  for id, it in stored {
    if it.record is some(record) { records[id] = record }
  }

  for id, pending in unsaved { records[id] = pending.record }
  records
}
