// The saved appeals, and the one that's open. Everything that the page shows is worked out from it.
import clock { random_id }
import storage
import extra/undo { History }
import widgets/toasts
import ./examples
import ./keeping { Loss, saved_docket }
import ./rules/appeal { Appeal }
import ./rules/docket { Docket }
import ./rules/joining { Joining }
import ./rules/settling
import ./rules/typing { Field, wipes_text }
import ./rules/views { Cell, Side, Views, newly_held }

live saved = saved_docket(
  examples.starting_docket(),
  on.outside_change: notice_outside_change(),
  on.failure: toasts.show("Your changes couldn’t be saved on this device.", kind: :warning),
)

// Each tab has its own appeal open, and starts on the one that was opened last.
live last_opened = storage.slot("last-opened", 0)
var chosen_id = @last_opened.value

pub live entries = @saved.value.entries
pub live open_id = @saved.value.entry_or_first(@chosen_id).id
pub live appeal = @saved.value.entry_or_first(@chosen_id).appeal
pub live judges = @appeal.judges()
pub live lines = @appeal.outline.lines()

// The next save sets aside what couldn't be read, but the person still has to hear of it.
pub var loss: Loss? = @saved.loss
pub live is_unsaved = @saved.has_failed

// The steps that Undo can take in one appeal, and the version that they lead back from.
data Trail { history: History<Appeal>, latest: Appeal }

var trails = Map<Int, Trail>()

// Once another tab has changed the appeal, Undo here would erase that work, so the trail is void.
live has_trail = @trails.get(@open_id) is some(trail) and trail.latest == @appeal
pub live can_undo = @has_trail and @trails[@open_id].history.can_undo()
pub live can_redo = @has_trail and @trails[@open_id].history.can_redo()

// The field whose typing is the newest step of the history, if any.
var typing_in: Field? = none

// The views that the page has just changed on the person's behalf, so that they can find them.
pub var just_changed = List<Cell>()

// Every change to an appeal comes through here, and is given that appeal's own history. It
// returns false if the change came too late, after one in another tab.
fn revise(step: fn(edit History<Appeal>, edit Appeal)) -> ignorable Bool {
  (id, was) = (@open_id, copy @appeal)
  if not @has_trail {
    @trails[id] = Trail { history: History.new(max_steps: 200), latest: @appeal }
  }

  edit trail = @trails[id]
  step(edit trail.history, edit trail.latest)
  changed = copy trail.latest
  is_made = @saved.change(it => it.revise(id, was, changed))
  forget_last_change()
  if not is_made {
    _ = @trails.swap_remove(id)
    toasts.show(
      "This appeal was changed in another tab, so your last change wasn’t made.",
      kind: :warning,
    )
  }

  is_made
}

pub fn change(make_change: fn(edit Appeal)) -> ignorable Bool {
  revise((history, it) => history.change(edit it, make_change))
}

// A run of typing in one field is one step for Undo. Wiping out some text starts another, so that
// Undo can bring that text back.
pub fn type_in(field: Field, text: Str) {
  before = field.text(@appeal) else return
  starts_step = @typing_in != field or wipes_text(before, text)
  is_made = revise((history, it) => {
    if starts_step { history.record(it) }
    field.write(edit it, text)
  })

  if is_made { @typing_in = field }
}

pub fn end_typing() { @typing_in = none }

pub fn set_view(cell: Cell, side: Side?) {
  if @appeal.settled.has(cell) {
    return toasts.show("That view is settled. To change it, first click its lock or press S on it.")
  }

  change(it => settling.set_view(edit it, cell, side))
}

pub fn toggle_settled(cells: [Cell]) { change(it => settling.toggle(edit it, cells)) }

// Takes the views of a suggestion or a split. Neither makes a view undecided, so the newly held
// views are all that it changes.
pub fn adopt(views: Views) -> ignorable Bool {
  changed = newly_held(@appeal.views, views)
  is_made = change(it => it.views = copy views)
  if is_made { @just_changed = changed }
  is_made
}

// It's none if the join came too late, after a change in another tab.
pub fn join(judge: Int, colleague: Int) -> Joining? {
  var outcome: Joining? = none
  if not change(it => outcome = joining.join(edit it, judge, colleague)) { return none }
  @just_changed = (try outcome).changed.keys()
  outcome
}

pub fn undo() {
  if @can_undo { revise((history, it) => history.undo(edit it)) }
}

pub fn redo() {
  if @can_redo { revise((history, it) => history.redo(edit it)) }
}

fn notice_outside_change() {
  if @saved.loss is not none { @loss = @saved.loss }
  forget_last_change()
}

fn forget_last_change() {
  @just_changed = []
  @typing_in = none
}

pub fn open(id: Int) {
  forget_last_change()
  @chosen_id = id
  @last_opened.set(id)
}

pub fn add(added: Appeal) {
  skipped_ids = random_id(1 << 32)
  open(@saved.change(it => it.add(added, skipped_ids: skipped_ids)))
}

pub fn delete(id: Int) {
  @saved.change(it => it.remove(id))
  _ = @trails.swap_remove(id)
  forget_last_change()
}
