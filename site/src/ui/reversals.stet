// How close the case is: the fewest changed views that would turn each count.
import icons { Icon }
import ../desk
import ../rules/appeal { Appeal }
import ../rules/outline { Line }
import ../rules/suggestion { Suggestion, Way, suggestions }
import ../rules/tally { Method }
import ../rules/views { Cell, Side }
import ../wording
import ./split_offer { SplitOffer }

// The suggestion that has the pointer or the focus, whose views the table marks.
var pointed_at: (Method, Int)? = none

live by_judge = suggestions(desk.appeal, :by_judge)
live by_issue = suggestions(desk.appeal, :by_issue)

fn offered(method: Method) -> List<Suggestion> {
  if method == :by_judge { @by_judge } else { @by_issue }
}

// How often "Another way" has been pressed on each card since the appeal last changed.
var presses = Map<(Method, Side), Int>()

task return_to_first_ways {
  restart on desk.open_id, desk.appeal

  @presses.clear()
}

// The place of the way that a card shows, unless it has none.
fn shown(suggestion: Suggestion) -> Int? {
  if suggestion.ways.is_empty() { return none }
  (@presses.get((suggestion.method, suggestion.side)) else 0) % suggestion.ways.size
}

pub live marked: List<Cell> = pointed_changes() else []

fn pointed_changes() -> List<Cell>? {
  (method, at) = try @pointed_at
  suggestion = try offered(method).get(at)
  suggestion.ways[try shown(suggestion)].changes
}

pub view Reversals() {
  <section class="reversals" aria-labelledby="reversals-title">
    <h2 id="reversals-title" class="eyebrow">"The fewest changed views"</h2>
    for method in Method.all {
      for at, each in offered(method) key at { <Card suggestion={each} at={at}/> }
    }
    if not desk.appeal.is_split() { <SplitOffer/> }
  </section>
}

view Card(suggestion: Suggestion, at: Int) {
  live method = suggestion.method
  live party = wording.party(desk.appeal, suggestion.side)
  live purpose = "{@party}, {wording.method_name(@method).lower_ascii()}"

  <article
    class="suggestion sheet {wording.tone(suggestion.side)} to-{@method.name}"
    on.pointerenter={@pointed_at = (@method, at)}
    on.pointerleave={@pointed_at = none}
    on.focusin={@pointed_at = (@method, at)}
    on.focusout={@pointed_at = none}
  >
    if shown(suggestion) is some(place) {
      way = suggestion.ways[place]
      <h3>
        <b class="toned">{way.changes.size.with_noun("view", "views")}</b>
        " would give " <b class="toned">{@party}</b> " the {wording.count_name(@method)}"
      </h3>
      // It's above the changes, so that it stays under the pointer however long they are.
      if suggestion.ways.size > 1 {
        <div class="ways">
          <span aria-live="polite">
            "Way {place + 1} of {suggestion.ways.size}{if suggestion.has_more_ways { "+" } else { "" }}"
          </span>
          <button
            class="ghost small"
            aria-label="Another way for {@purpose}"
            on.click={step(suggestion, at)}
          >
            "Another way"<Icon name={icons.chevron_right}/>
          </button>
        </div>
      }
      <Changes way={way} side={suggestion.side}/>
      <footer>
        <small>{afterward(way.applied)}</small>
        // Applying turns the card around, so the second click of a double click would undo the
        // first.
        <button
          class="small"
          aria-label="Apply for {@purpose}"
          on.click={if event.click_count < 2 { apply(way) }}
        >
          "Apply"
        </button>
      </footer>
    } else {
      <h3>
        "The settled views keep "
        <b class="toned">{@party}</b>
        " from the {wording.count_name(@method)}"
      </h3>
    }
  </article>
}

// A line for each judge who has to come over.
view Changes(way: Way, side: Side) {
  <ul>
    for judge in desk.judges {
      points = desk.lines.filter(line => way.changes.has(Cell { judge, point: line.id }))
      if points.is_empty() { continue }
      <li>
        <b>{wording.judge_name(desk.appeal, judge)}</b>
        " moves to {side.name} on {named(points)}"
      </li>
    }
  </ul>
}

// One point is quoted, and several are given by their numbers.
fn named(points: [Line]) -> Text {
  [point] = points else return wording.listed(points.map(line => line.number))
  quoted = "“{wording.issue_title(point.title)}”"
  if point.depth == 0 { quoted } else { "{point.number}, {quoted}" }
}

fn afterward(applied: Appeal) -> Str {
  if applied.is_split() { return "The counts would then split." }
  if Method.all.any(method => applied.winner(method) is none) {
    return "The other count would be open."
  }

  "The counts would then agree."
}

fn step(suggestion: Suggestion, at: Int) {
  @presses.get_or_insert((suggestion.method, suggestion.side), 0) += 1
  @pointed_at = (suggestion.method, at)
}

fn apply(way: Way) {
  @pointed_at = none
  desk.adopt(way.applied.views)
}
