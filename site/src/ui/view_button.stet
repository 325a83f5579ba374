// One judge's view of one point, which is the only thing in the table that can be set.
import ../desk
import ../rules/views { Cell, Side }
import ../wording
import ./lock { Lock }
import ./reversals

pub view ViewButton(cell: Cell, label: Str) {
  live side = desk.appeal.views.get(cell)
  live is_settled = desk.appeal.settled.has(cell)
  live name = "{wording.judge_name(desk.appeal, cell.judge)} on {label}"

  <div class="view-and-lock" on.keydown={if press(cell, event) { event.prevent_default() }}>
    <button
      id="view-{cell.judge}-{cell.point}"
      class="view {wording.tone(@side)}"
      class.settled={@is_settled}
      class.pointed-at={reversals.pointed_views.has(cell)}
      class.changed={desk.just_changed.has(cell)}
      aria-label="{@name}: {wording.view_name(@side)}{if @is_settled { ", settled" } else { "" }}"
      on.click={desk.set_view(cell, next_view(@side))}
    >
      if @side is none { "?" } else { {wording.view_name(@side)} }
    </button>
    // The keyboard has S, so Tab goes straight on to the next view.
    <Lock cells={[cell]} label={@name} class="view-lock" tabindex="-1"/>
  </div>
}

fn next_view(current: Side?) -> Side? {
  side = current else return :yes
  if side == :yes { :no } else { none }
}

// Returns false for a key that's left to the browser.
fn press(cell: Cell, key: KeyEvent) -> Bool {
  if key.ctrl or key.meta or key.alt { return false }
  match key.key.lower_ascii() {
    "y" => enter(cell, :yes)
    "n" => enter(cell, :no)
    "u" | "?" => enter(cell, none)
    "s" => if not key.repeat { desk.toggle_settled([cell]) }
    "arrowup" => move_focus(cell, 0, -1)
    "arrowdown" => move_focus(cell, 0, 1)
    "arrowleft" => move_focus(cell, -1, 0)
    "arrowright" => move_focus(cell, 1, 0)
    else => return false
  }

  true
}

// Typing goes down one judge's column, and then on to the top of the next.
fn enter(cell: Cell, side: Side?) {
  desk.set_view(cell, side)
  points = desk.appeal.outline.points()
  if points.last() == cell.point {
    move_focus(cell, 1, 1 - points.size)
  } else {
    move_focus(cell, 0, 1)
  }
}

fn move_focus(from: Cell, across: Int, down: Int) {
  judge = neighbor(desk.judges, from.judge, across) else return
  point = neighbor(desk.appeal.outline.points(), from.point, down) else return
  Window.focus("view-{judge}-{point}")
}

fn neighbor(ids: [Int], id: Int, distance: Int) -> Int? { ids.get((try ids.find(id)) + distance) }
