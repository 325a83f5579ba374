// Each appeal is saved as a record of its own, so that tabs which save different appeals at the
// same moment can't write over each other.
import json { Json }
import ./appeal { Appeal }
import ./docket { Docket, Entry }

// A deleted appeal leaves a record too, or it would come back from the docket underneath.
pub type Record = kept(Appeal) | deleted
pub Record is Json { is_saved = true }

pub type Records = Map<Int, Record>

// The docket that these records make of the one under the old key, or else of the examples. Appeals
// that weren't in that one follow it in the order of their ids, which is the order of adding.
pub fn lay_over(old_or_examples: Docket, records: Records) -> Docket {
  // What's listed for an appeal depends on its own record, and on no other.
  claim every id, record in records {
    if record is :kept(appeal) { result.entries.has(Entry { id, appeal }) }
  }

  claim every entry in old_or_examples.entries {
    records.has(entry.id) or result.entries.has(entry)
  }

  claim every entry in result.entries {
    records.get(entry.id) == Record.kept(entry.appeal)
      or (not records.has(entry.id)
        and (old_or_examples.entries.has(entry) or result.entries.size == 1))
  }

  added = records.keys().filter(id => old_or_examples.entries.all(entry => entry.id != id)).sorted()
  entries = old_or_examples.entries.filter_map(entry => {
    if records.has(entry.id) { kept_entry(records, entry.id) } else { entry }
  }) + added.filter_map(id => kept_entry(records, id))

  next_id = max(old_or_examples.next_id, (records.keys().max() else -1) + 1)
  if not entries.is_empty() { return Docket { entries, next_id } }

  // Two tabs have deleted the last two appeals at once, so neither left a blank one.
  Docket { entries: [Entry { id: next_id, appeal: Appeal.blank() }], next_id: next_id + 1 }
}

fn kept_entry(records: Records, id: Int) -> Entry? {
  some(:kept(appeal)) = records.get(id) else return none
  Entry { id, appeal }
}

// The records to write for a change to the docket.
pub fn changed_records(before: Docket, after: Docket) -> Records {
  // An appeal that the change left alone isn't written, since another tab may be saving it.
  claim every id: Int {
    result.has(id) == (record_of(before, id) != record_of(after, id))
  }

  claim every id, record in result { record == record_of(after, id) }

  ids = (before.entries.map(entry => entry.id) + after.entries.map(entry => entry.id)).filter(
    id => record_of(before, id) != record_of(after, id)
  )
  Map.of(ids, id => (id, record_of(after, id)))
}

fn record_of(docket: Docket, id: Int) -> Record {
  claim (result is :deleted) == docket.entries.all(entry => entry.id != id)
  claim if result is :kept(appeal) { docket.entries.has(Entry { id, appeal }) }

  if docket.find(id) is some(entry) { :kept(entry.appeal) } else { :deleted }
}
