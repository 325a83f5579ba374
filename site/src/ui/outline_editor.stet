// The outline as a tree to drag into shape, beside a form for the issue that's selected.
import icons { Icon }
import extra/tree_view
import extra/tree_view/movable { Movable }
import extra/viewers/trees
import widgets/toasts
import ../desk
import ../rules/appeal { max_depth, max_issues }
import ../rules/drafting { Place, place_after }
import ../rules/outline { Issue, Line }
import ../wording
import ./citation { Citation }
import ./rule_picker { RulePicker }

var selected_id: Int? = none

// Undo can take the selected issue away, and then the whole appeal is selected.
live selected: Line = desk.lines.first_where(line => @selected_id == line.id) else desk.lines[0]
live content = trees.from_items(desk.appeal.outline.parts.map(item_for))

fn item_for(issue: Issue) -> trees.Item {
  number = desk.lines.first_where(line => line.id == issue.id)?.number else ""
  trees.Item {
    id: "{issue.id}",
    label: wording.cited(number, issue.title),
    detail: if issue.is_point() { "" } else { wording.requirement(issue) },
    children: issue.parts.map(item_for),
    starts_open: true,
  }
}

pub view OutlineEditor() {
  live whole = desk.appeal.outline
  live tree = tree_view.tree(
    @content,
    selected: "{@selected.id}",
    selects_branches: true,
    on.select: @selected_id = value.to_int(),
  )

  <div class="editor">
    <section class="sheet issues" aria-label="Outline">
      <button
        class="plain whole"
        aria-pressed={@selected.depth == 0}
        on.click={@selected_id = none}
      >
        <b>{wording.issue_title(@whole.title)}</b>
        if not @whole.is_point() { " " <small>{wording.requirement(@whole)}</small> }
      </button>
      if @whole.is_point() {
        <p class="muted">"The appeal turns on this one point. Add parts to break it down."</p>
      } else {
        <Movable tree={@tree} label="Issues" class="tree" into_leaves on.move={move(value)}>
          view text(row) { <TreeText row={row}/> }
        </Movable>
        <p class="muted">
          "Drag an issue between two others to move it, or onto one to make it a part."
        </p>
      }
    </section>
    if @whole.find(@selected.id) is some(issue) {
      <IssueForm key={issue.id} issue={issue} line={@selected}/>
    }
  </div>
}

view TreeText(row: tree_view.Row) {
  line = desk.lines.first_where(each => "{each.id}" == row.id) else return

  <span class="tree-text" class.heading={not row.detail.is_empty()}><Citation line={line}/></span>
  if not row.detail.is_empty() { " " <small class="needs">{row.detail}</small> }
}

view IssueForm(issue: Issue, line: Line) {
  live next = place_after(desk.appeal.outline, issue.id)

  <form
    class="sheet"
    aria-label="Selected issue"
    on.submit={add(@next else Place { parent: issue.id })}
  >
    <h2 class="eyebrow">
      if line.depth == 0 {
        "The whole appeal"
      } else if issue.is_point() {
        "Point {line.number}"
      } else {
        "Heading {line.number}"
      }
    </h2>
    <label>
      "Wording"
      <input
        id="wording"
        autocomplete="off"
        placeholder="The contract was validly formed"
        value={issue.title}
        on.keydown.enter={if go_to_untitled(issue.id) { event.prevent_default() }}
        on.input={desk.type_in(:issue(issue.id), value)}
      />
      <small>
        "Put it so that “yes” helps {wording.party(desk.appeal, :yes)}. Enter starts the next point."
      </small>
    </label>
    if not issue.is_point() { <RulePicker heading={issue}/> }
    <div class="row">
      if @next is none {
        <button class="primary"><Icon name={icons.plus}/>"Add a part"</button>
      } else {
        <button class="primary"><Icon name={icons.plus}/>"Add a point after"</button>
        <button type="button" on.click={add(Place { parent: issue.id })}>
          <Icon name={icons.corner_down_right}/>"Add a part"
        </button>
      }
    </div>
    if line.depth > 0 { <Arranging id={issue.id}/> }
  </form>
}

view Arranging(id: Int) {
  <div class="row arranging">
    <Mover id={id} step={:up} label="Move up" icon={icons.arrow_up}/>
    <Mover id={id} step={:down} label="Move down" icon={icons.arrow_down}/>
    <Mover id={id} step={:outward} label="Move out of its heading" icon={icons.arrow_left}/>
    <Mover id={id} step={:inward} label="Make it a part of the one above" icon={icons.arrow_right}/>
    <button type="button" class="ghost danger end" on.click={delete(id)}>
      <Icon name={icons.trash_2}/>"Delete"
    </button>
  </div>
}

view Mover(id: Int, step: movable.Step, label: Str, icon: icons.Drawing) {
  live planned = movable.move_by(@content, "{id}", step, into_leaves: true)

  <button
    type="button"
    class="ghost icon"
    aria-label={label}
    data-tip={label}
    disabled={@planned is none}
    on.click={if @planned is some(planned) { move(planned) }}
  >
    <Icon name={icon}/>
  </button>
}

// Enter needn't add a point if the next line is still waiting for its words. A line that's less
// deep is outside this issue's heading, and any other is its first part or its neighbor.
fn go_to_untitled(after: Int) -> Bool {
  at = desk.lines.find_where(line => line.id == after) else return false
  next = desk.lines.get(at + 1) else return false
  if not next.title.is_blank() or next.depth < desk.lines[at].depth { return false }
  @selected_id = next.id
  Window.focus("wording")
  true
}

fn add(place: Place) {
  var added: Int? = none
  desk.change(it => added = drafting.add_point(edit it, place))
  if added is none { return explain_limits() }
  @selected_id = added
  Window.focus("wording")
}

fn issue_id(item_id: Str) -> Int { item_id.to_int() else panic("an item's id is its issue's") }

fn move(planned: movable.Move) {
  id = issue_id(planned.id)
  place = Place {
    parent: planned.parent.map(item => issue_id(item)) else desk.appeal.outline.id,
    before: planned.before.map(item => issue_id(item)),
  }

  var has_moved = false
  desk.change(it => has_moved = drafting.move_issue(edit it, id, place))
  if has_moved { @selected_id = id } else { explain_limits() }
}

// The whole appeal is selected afterward, so a second click can't delete a neighbor.
fn delete(id: Int) {
  desk.change(it => drafting.remove_issue(edit it, id))
  @selected_id = none
}

fn explain_limits() {
  toasts.show("An outline can have {max_issues} issues, nested {max_depth} deep.", kind: :warning)
}
