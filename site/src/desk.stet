// The saved appeals, and the one that's open. Everything that the page shows is worked out from it.
import storage
import extra/undo { History }
import ./examples
import ./rules/appeal { Appeal }
import ./rules/docket { Docket, to_json }
import ./rules/split { changed_cells }
import ./rules/typing { Field, wipes_text }
import ./rules/views { Cell, Side, Views, record }

// After another tab's change, Undo here would erase that work, so the history goes.
live saved = storage.slot(
  "docket",
  Docket.of([examples.ferry(), examples.contract(), examples.busker()]),
  to_text: to_json<Docket>,
  on.outside_change: forget_history(),
)

// Each tab has its own appeal open, and starts on the one that was opened last.
live last_opened = storage.slot("last-opened", 0)
var chosen_id = @last_opened.value

pub live entries = @saved.value.entries
pub live is_unreadable = @saved.is_unreadable
pub live open_id = @saved.value.entry(@chosen_id).id
pub live appeal = @saved.value.entry(@chosen_id).appeal
pub live judges = @appeal.judges()
pub live lines = @appeal.outline.lines()

var history = History<Appeal>.new(max_steps: 200)
pub live can_undo = @history.can_undo()
pub live can_redo = @history.can_redo()

// The field whose typing is the newest step of the history, if any.
var typing_in: Field? = none

// The views that the page has just changed on the person's behalf, so that they can find them.
pub var just_changed = List<Cell>()

pub fn change(make_change: fn(edit Appeal)) {
  var changed = copy @appeal
  @history.change(edit changed, make_change)
  save(changed)
}

// A run of typing in one field is one step for Undo. Wiping out some text starts another, so that
// Undo can bring that text back.
pub fn type_in(field: Field, text: Str) {
  before = field.text(@appeal) else return
  if @typing_in != field or wipes_text(before, text) { @history.record(@appeal) }
  var changed = copy @appeal
  field.write(edit changed, text)
  save(changed)
  @typing_in = field
}

pub fn end_typing() { @typing_in = none }

pub fn set_view(cell: Cell, side: Side?) { change(it => record(edit it.views, cell, side)) }

pub fn adopt(views: Views) {
  changed = changed_cells(@appeal.views, views)
  change(it => it.views = copy views)
  @just_changed = changed
}

pub fn undo() {
  var earlier = copy @appeal
  if @history.undo(edit earlier) { save(earlier) }
}

pub fn redo() {
  var later = copy @appeal
  if @history.redo(edit later) { save(later) }
}

fn save(changed: Appeal) {
  id = @open_id
  @saved.change(it => it.put(id, changed))
  @just_changed = []
  @typing_in = none
}

fn forget_history() {
  @history.clear()
  @just_changed = []
  @typing_in = none
}

pub fn open(id: Int) {
  if id != @open_id { forget_history() }
  @chosen_id = id
  @last_opened.set(id)
}

pub fn add(added: Appeal) { open(@saved.change(it => it.add(added))) }

pub fn delete(id: Int) {
  @saved.change(it => it.remove(id))
  forget_history()
}
