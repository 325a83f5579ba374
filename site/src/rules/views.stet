// The recorded views, which are all that either count has to go on.
import json { Json }

// Every issue is worded as the appellant would put it, so `yes` is always the appellant's side.
pub type Side = yes | no
pub Side is Json

pub fn Side.opposite(self) -> Side {
  if self == :yes { :no } else { :yes }
}

// One judge and one point, by their ids.
pub data Cell { judge: Int, point: Int }
pub Cell is Json

// A judge who is undecided on a point has no entry for it, so there's nothing to count by mistake.
pub type Views = Map<Cell, Side>

pub fn holds(views: Views, judge: Int, point: Int, side: Side) -> Bool {
  views.get(Cell { judge, point }) == side
}

// Sets one view, where none means undecided.
pub fn record(edit views: Views, cell: Cell, side: Side?) {
  claim views.get(cell) == side
  claim every other: Cell { other == cell or views.get(other) == (old views).get(other) }

  if side is some(chosen) { views[cell] = chosen } else { _ = views.swap_remove(cell) }
}

// The views that can't move. One that's undecided can be among them, and then stays undecided.
pub type Settled = Set<Cell>

pub spec fn keeps_settled(settled: Settled, before: Views, after: Views) -> Bool {
  every cell: Cell {
    if settled.has(cell) { after.get(cell) == before.get(cell) }
  }
}

// The views that `after` holds and `before` didn't. One that has become undecided isn't among them.
pub fn newly_held(before: Views, after: Views) -> List<Cell> {
  claim every cell: Cell {
    result.has(cell) == (after.has(cell) and after.get(cell) != before.get(cell))
  }

  claim result.size == distance(before, after)

  after.keys().filter(cell => after.get(cell) != before.get(cell))
}

// How many views differ, leaving out any that has become undecided.
pub spec fn distance(before: Views, after: Views) -> Int {
  after.keys().count(cell => after.get(cell) != before.get(cell))
}

// What a search for a split may do. No settled view moves, and nor is anyone's view taken away, so
// `newly_held` has all the changes.
pub spec fn is_allowed(settled: Settled, before: Views, after: Views) -> Bool {
  keeps_settled(settled, before, after) and every cell: Cell {
    if before.has(cell) { after.has(cell) }
  }
}

pub fn move_unsettled(edit views: Views, cells: [Cell], side: Side, settled: Settled) {
  claim is_allowed(settled, old views, views)

  for cell in cells {
    if not settled.has(cell) { views[cell] = side }
  }
}
