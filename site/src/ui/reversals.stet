// How close the case is: the fewest changed views that would turn each count.
import icons { Icon }
import ../desk
import ../rules/appeal { Appeal }
import ../rules/outline { Line }
import ../rules/suggestion { Suggestion, Way, suggestions }
import ../rules/tally { Method }
import ../rules/views { Cell, Side }
import ../wording
import ./split_offer { SplitOffer }

// A card is known by its count and its position among that count's cards, and not by its side. A
// change can turn it to the other side while it has the pointer or the focus, and it keeps them.
data CardId { method: Method, position: Int }
data Card { key id: CardId, suggestion: Suggestion }

live cards = cards_for(desk.appeal)

// The suggestions are taken and not copied, since each of their ways holds a whole appeal.
fn cards_for(appeal: Appeal) -> List<Card> {
  var made = List<Card>()
  for method in Method.all {
    offered = suggestions(appeal, method)
    for position, suggestion in take offered {
      made.push(Card { id: CardId { method, position }, suggestion })
    }
  }

  made
}

// The card that has the pointer or the focus.
var pointed_at: CardId? = none

// How often "Another way" has been pressed on each card since the appeal last changed.
var presses = Map<CardId, Int>()

task return_to_first_ways {
  restart on desk.open_id, desk.appeal

  @presses.clear()
}

// The place of the way that a card shows, unless it has none.
fn shown(card: Card) -> Int? {
  if card.suggestion.ways.is_empty() { return none }
  (@presses.get(card.id) else 0) % card.suggestion.ways.size
}

// The views that the card being pointed at would change, which the table rings.
pub live pointed_views: List<Cell> = pointed_changes() else []

fn pointed_changes() -> List<Cell>? {
  id = try @pointed_at
  card = try @cards.first_where(each => each.id == id)
  card.suggestion.ways[try shown(card)].changes
}

pub view Reversals() {
  <section class="reversals" aria-labelledby="reversals-title">
    <h2 id="reversals-title" class="eyebrow">"The fewest changed views"</h2>
    for card in @cards { <SuggestionCard card={card}/> }
    if not desk.appeal.is_split() { <SplitOffer/> }
  </section>
}

view SuggestionCard(card: Card) {
  live method = card.suggestion.method
  live party = wording.party(desk.appeal, card.suggestion.side)
  live purpose = "{@party}, {wording.method_name(@method).lower_ascii()}"

  <article
    class="suggestion sheet {wording.tone(card.suggestion.side)} to-{@method.name}"
    on.pointerenter={@pointed_at = card.id}
    on.pointerleave={@pointed_at = none}
    on.focusin={@pointed_at = card.id}
    on.focusout={@pointed_at = none}
  >
    if shown(card) is some(place) {
      way = card.suggestion.ways[place]
      <h3>
        <b class="toned">{way.changes.size.with_noun("view", "views")}</b>
        " would give " <b class="toned">{@party}</b> " the {wording.count_name(@method)}"
      </h3>
      // It's above the changes, so that it stays under the pointer however long they are.
      if card.suggestion.ways.size > 1 {
        <div class="ways">
          <span aria-live="polite">
            "Way {place + 1} of {card.suggestion.ways.size}{if card.suggestion.has_more_ways { "+" } else { "" }}"
          </span>
          <button
            class="ghost small"
            aria-label="Another way for {@purpose}"
            on.click={show_another_way(card.id)}
          >
            "Another way"<Icon name={icons.chevron_right}/>
          </button>
        </div>
      }
      <Changes way={way} side={card.suggestion.side}/>
      <footer>
        <small>{afterward(way.applied)}</small>
        // Applying turns the card around, so the second click of a double click would undo the
        // first.
        <button
          class="small"
          aria-label="Apply for {@purpose}"
          on.click={if event.click_count < 2 { apply(way) }}
        >
          "Apply"
        </button>
      </footer>
    } else {
      <h3>
        "The settled views keep "
        <b class="toned">{@party}</b>
        " from the {wording.count_name(@method)}"
      </h3>
    }
  </article>
}

// A line for each judge who has to come over.
view Changes(way: Way, side: Side) {
  <ul>
    for judge in desk.judges {
      points = desk.lines.filter(line => way.changes.has(Cell { judge, point: line.id }))
      if points.is_empty() { continue }
      <li>
        <b>{wording.judge_name(desk.appeal, judge)}</b>
        " moves to {side.name} on {named(points)}"
      </li>
    }
  </ul>
}

// One point is quoted, and several are given by their numbers.
fn named(points: [Line]) -> Text {
  [point] = points else return wording.listed(points.map(line => line.number))
  quoted = "“{wording.issue_title(point.title)}”"
  if point.depth == 0 { quoted } else { "{point.number}, {quoted}" }
}

fn afterward(applied: Appeal) -> Str {
  if applied.is_split() { return "The counts would then split." }
  if Method.all.any(method => applied.winner(method) is none) {
    return "The other count would be open."
  }

  "The counts would then agree."
}

fn show_another_way(id: CardId) {
  @presses.get_or_insert(id, 0) += 1
  @pointed_at = id
}

fn apply(way: Way) {
  @pointed_at = none
  desk.adopt(way.applied.views)
}
