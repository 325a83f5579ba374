// The outline down the side and the judges across the top. Each column rolls down to one judge's
// conclusion, and each row rolls across to the two counts.
import fields
import icons { Icon }
import extra/data_table { Query }
import ../desk
import ../rules/appeal { max_issues }
import ../rules/outline { Issue }
import ../rules/settling
import ../rules/tally { Method }
import ../rules/views { Cell, Side }
import ../wording
import ./join_menu { JoinMenu }
import ./lock { Lock }
import ./view_button { ViewButton }

// A large bench's table needs the window's whole width. On paper, its columns are too narrow for
// most names, so they run sideways up them.
const min_large_bench = 7
pub live has_large_bench = desk.judges.size >= min_large_bench

// A longer name wraps instead. Sideways, it would make the table's head so tall that the browser
// wouldn't repeat it, which happens when it takes a quarter of the sheet.
const max_sideways_letters = 28

// A copy of a Line. data_table's rows have to be `fields.Fields`, which only a type's own module
// can say. Line's module defines the saved outline, and is kept clear of what only the page needs.
data Row { id: Int, number: Text, depth: Int, title: Text }
Row is fields.Fields

type Column = issues | judge(Int) | count(Method)

pub view TallyTable() {
  // The whole appeal goes last, where a sum would.
  live rows = (desk.lines[1..] + desk.lines[..1]).map(line => Row {
    id: line.id,
    number: line.number,
    depth: line.depth,
    title: line.title,
  })

  // data_table gives a header or a cell only its column's field name, so each is looked up by that.
  live columns = columns_by_field(desk.judges)
  live declared = @columns.map((field, column) => declare(field, column))
  live table =
    data_table.table(@rows, row => "{row.id}", @declared, Query { page_size: max_issues })

  <data_table.Table table={@table} label="Views and counts" cards={false} class="tally pin-first">
    view header(index, each) {
      if @columns.get(each.field) is some(:judge(judge)) {
        <JudgeHeader judge={judge} name={each.label}/>
      } else {
        <data_table.Header table={@table} index={index} column={each}/>
      }
    }
    view cell(row, field) {
      if @columns.get(field) is some(column) { <TallyCell row={row} column={column}/> }
    }
  </data_table.Table>
  <div class="under-table">
    <p class="hint">
      <span class="how-to narrow-only">"Scroll the table sideways for its two counts. "</span>
      <span class="how-to">
        "Click a view to change it, or type Y, N or U (undecided) down a column. "
        "A lock settles a view, a judge or a point so that it can’t move, and S settles a view. "
      </span>
      "Votes read yes–no, and it takes {tally.majority(desk.judges.size)} of {desk.judges.size} to win one."
      if not desk.appeal.settled.is_empty() { " A view with a closed lock is settled." }
    </p>
    <button
      class="ghost small"
      disabled={desk.appeal.settled.is_empty()}
      on.click={desk.change(it => settling.unsettle_all(edit it))}
    >
      <Icon name={icons.lock_open}/>"Unsettle all"
    </button>
  </div>
}

fn columns_by_field(judges: [Int]) -> Map<Text, Column> {
  var columns = Map<Text, Column>()
  columns["title"] = :issues
  for judge in judges { columns["{judge}"] = :judge(judge) }
  for method in Method.all { columns[method.name] = :count(method) }
  columns
}

// Only the first column is a field of a Row. The others have no data, and are just drawn.
fn declare(field: Str, column: Column) -> data_table.Column {
  match column {
    :issues => data_table.column(field, "Issue", sortable: false, cell_class: "wrap")
    :judge(judge) => drawn_column(field, wording.judge_name(desk.appeal, judge), "judge")
    :count(method) => drawn_column(field, wording.method_name(method), "count")
  }
}

fn drawn_column(field: Str, label: Str, cell_class: HtmlName) -> data_table.Column {
  data_table.column(field, label, sortable: false, cell_class: cell_class, has_data: false)
}

view JudgeHeader(judge: Int, name: Str) {
  live is_long = name.char_count() > max_sideways_letters

  <th scope="col" class="judge" aria-label={name}>
    <span
      class="judge-name"
      class.long={@is_long}
      class.sideways={@has_large_bench and not @is_long}
    >
      {name}
    </span>
    <Lock cells={settling.views_of_judge(desk.appeal, judge)} label="every view of {name}"/>
    if desk.judges.size > 1 { <JoinMenu judge={judge} name={name}/> }
  </th>
}

view TallyCell(row: Row, column: Column) {
  issue = desk.appeal.outline.find(row.id) else return

  match column {
    :issues => <IssueLabel row={row} issue={issue}/>
    :judge(judge) => if issue.is_point() {
      <ViewButton
        cell={Cell { judge, point: row.id }}
        label={wording.cited(row.number, row.title)}
      />
    } else {
      <Finding side={tally.conclusion(issue, judge, desk.appeal.views)}/>
    }
    :count(method) => <Count issue={issue} method={method}/>
  }
}

view IssueLabel(row: Row, issue: Issue) {
  <div
    class="issue"
    class.heading={not issue.is_point()}
    class.whole={row.depth == 0}
    style.--level="{max(row.depth - 1, 0)}"
  >
    if row.depth > 0 { <span class="issue-number">{row.number}</span> }
    <div>
      <span class="issue-title">{wording.issue_title(row.title)}</span>
      if not issue.is_point() {
        " " <small class="needs">{wording.requirement(issue)}</small>
      }
      if tally.is_split(issue, desk.judges, desk.appeal.views) {
        " " <small class="splits">"Counts differ"</small>
      }
    </div>
    if issue.is_point() {
      <Lock
        cells={settling.views_of_point(desk.appeal, row.id)}
        label="every view on {wording.cited(row.number, row.title)}"
        class="point-lock"
      />
    }
  </div>
}

// What follows from the views, which can't be set directly.
view Finding(side: Side?) {
  <span class="finding {wording.tone(side)}">{wording.finding_name(side)}</span>
}

view Count(issue: Issue, method: Method) {
  (judges, views) = (desk.judges, desk.appeal.views)
  side = tally.winner(method, issue, judges, views)

  <span class="result {wording.tone(side)}">
    <b>{wording.finding_name(side)}</b>
    " "
    if method == :by_judge or issue.is_point() {
      <small>
        "{tally.votes(issue, :yes, judges, views)}–{tally.votes(issue, :no, judges, views)}"
      </small>
    } else {
      <small>
        "{issue.parts.count(part => tally.carries(part, :yes, judges, views))} of {issue.parts.size}"
      </small>
    }
  </span>
}
