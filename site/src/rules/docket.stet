// All the appeals that are kept in this browser.
import json { Json }
import ./appeal { Appeal }

pub data Entry { key id: Int, appeal: Appeal }
pub Entry is Json

// There's always an appeal to show. An id is never used again, since another tab may have it open.
pub data Docket { entries: List<Entry>, next_id: Int } where entries.size > 0
pub Docket is Json

pub fn Docket.of(appeals: [Appeal]) -> Docket {
  entries = List.filled_by(appeals.size, id => Entry { id, appeal: appeals[id] })
  Docket { entries, next_id: appeals.size }
}

pub fn Docket.find(self, id: Int) -> read Entry? {
  claim (result is not none) == @entries.any(entry => entry.id == id)
  claim if result is some(entry) { entry.id == id and @entries.has(entry) }

  @entries.first_where(entry => entry.id == id)
}

// What a tab shows, though the appeal that it chose may have been deleted.
pub fn Docket.entry_or_first(self, id: Int) -> read Entry {
  claim @entries.has(result) and (result.id == id) == @entries.any(entry => entry.id == id)

  @find(id) else @entries[0]
}

// Another tab may be adding an appeal at this moment, from the same `next_id`. So the page skips a
// random number of ids, which keeps the two apart and still leaves ids in the order of adding.
pub fn Docket.add(edit self, take appeal: Appeal, skipped_ids: Int = 0) -> Int {
  // It goes last, under an id of its own, and no appeal is written over.
  claim every entry in old @entries { entry.id != result }
  claim identical(@entries, old @entries + [Entry { id: result, appeal: old appeal }])

  @next_id += skipped_ids

  // If the browser's storage was cleared, `put` may have brought back an id that's yet to be given.
  while @entries.any(entry => entry.id == @next_id) { @next_id += 1 }
  id = @next_id
  @put(id, appeal)
  @next_id += 1
  id
}

// Saves a change that was made to the version `was`. It's refused if that's no longer the version
// here, since someone else's work would go.
pub fn Docket.revise(edit self, id: Int, was: Appeal, take now: Appeal) -> Bool {
  // Nothing is written over but the version that the change began from.
  claim every at, entry in old @entries {
    (entry.id == id and entry.appeal == was)
      or (at < @entries.size and identical(@entries[at], entry))
  }

  claim result == ((old self).find(id) is none or (old self).find(id)?.appeal == was)
  claim if result {
    identical(@find(id), some(Entry { id, appeal: old now }))
  } else {
    identical(self, old self)
  }

  if @find(id) is some(entry) and entry.appeal != was { return false }
  @put(id, now)
  true
}

// If another tab has just deleted the appeal, this brings it back, so that no edit is lost.
fn Docket.put(edit self, id: Int, take appeal: Appeal) {
  claim identical(@find(id), some(Entry { id, appeal: old appeal }))
  claim every at, entry in old @entries {
    entry.id == id or (at < @entries.size and identical(@entries[at], entry))
  }

  if @entries.find_where(entry => entry.id == id) is some(at) {
    @entries[at].appeal = appeal
  } else {
    @entries.push(Entry { id, appeal })
  }
}

// Deletes an appeal. If it was the last, a blank one is added under a new id.
pub fn Docket.remove(edit self, id: Int) {
  claim every entry in @entries { entry.id != id }
  claim if (old @entries).any(entry => entry.id != id) {
    identical(@entries, (old @entries).filter(entry => entry.id != id))
  }

  if @entries.all(entry => entry.id == id) { _ = @add(Appeal.blank()) }
  @entries = @entries.filter(entry => entry.id != id)
}

// Wipes an appeal's words, but keeps its id and its place. It's for the docket under the old key,
// where a record already hides the appeal (keeping.stet). `remove` could add an appeal there that
// nobody asked for, and would lose the place that this one returns to if a late edit brings it
// back.
pub fn Docket.blank_out(edit self, id: Int) { @put(id, Appeal.blank()) }
