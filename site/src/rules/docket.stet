// All the appeals that are kept in this browser.
import json { Json }
import ./appeal { Appeal }

pub data Entry { key id: Int, appeal: Appeal }
pub Entry is Json

// There's always an appeal to show. An id is never used again, since another tab may have it open.
pub data Docket { entries: List<Entry>, next_id: Int } where entries.size > 0
pub Docket is Json

pub fn Docket.of(appeals: [Appeal]) -> Docket {
  entries = List.filled_by(appeals.size, id => Entry { id, appeal: appeals[id] })
  Docket { entries, next_id: appeals.size }
}

// The entry with this id, or the first if that one has gone.
pub fn Docket.entry(self, id: Int) -> read Entry {
  claim @entries.has(result) and (result.id == id) == @entries.any(entry => entry.id == id)

  @entries.first_where(entry => entry.id == id) else @entries[0]
}

pub fn Docket.add(edit self, take appeal: Appeal, skipped_ids: Int = 0) -> Int {
  // It goes last, under an id of its own, and no appeal is written over.
  claim every entry in old @entries { entry.id != result }
  claim identical(@entries, old @entries + [Entry { id: result, appeal: old appeal }])

  @next_id += skipped_ids

  // If the browser's storage was cleared, `put` may have brought back an id that's yet to be given.
  while @entries.any(entry => entry.id == @next_id) { @next_id += 1 }
  id = @next_id
  @put(id, appeal)
  @next_id += 1
  id
}

// Saves a change that was made to the version `was`. It's refused if that's no longer the version
// here, since someone else's work would go.
pub fn Docket.revise(edit self, id: Int, was: Appeal, take now: Appeal) -> Bool {
  // Nothing is written over but the version that the change began from.
  claim every at, entry in old @entries {
    (entry.id == id and entry.appeal == was)
      or (at < @entries.size and identical(@entries[at], entry))
  }

  claim result == (old @entry(id).id != id or old @entry(id).appeal == was)
  claim if result {
    identical(@entry(id), Entry { id, appeal: old now })
  } else {
    identical(self, old self)
  }

  if @entry(id).id == id and @entry(id).appeal != was { return false }
  @put(id, now)
  true
}

// If another tab has just deleted the appeal, this brings it back, so that no edit is lost.
fn Docket.put(edit self, id: Int, take appeal: Appeal) {
  claim identical(@entry(id), Entry { id, appeal: old appeal })
  claim every at, entry in old @entries {
    entry.id == id or (at < @entries.size and identical(@entries[at], entry))
  }

  if @entries.find_where(entry => entry.id == id) is some(at) {
    @entries[at].appeal = appeal
  } else {
    @entries.push(Entry { id, appeal })
  }
}

pub fn Docket.remove(edit self, id: Int) {
  claim every entry in @entries { entry.id != id }
  claim if (old @entries).any(entry => entry.id != id) {
    identical(@entries, (old @entries).filter(entry => entry.id != id))
  }

  if @entries.all(entry => entry.id == id) { _ = @add(Appeal.blank()) }
  @entries = @entries.filter(entry => entry.id != id)
}

// Leaves a blank appeal in this one's place.
pub fn Docket.erase(edit self, id: Int) { @put(id, Appeal.blank()) }

// An outline's depth is limited, so this can't fail on any of the page's own types.
pub fn to_json<T: Json>(value: T) -> Text {
  json.encode_deep(value) catch _ { panic("an outline is only a few levels deep") }
}
