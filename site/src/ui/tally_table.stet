// The outline down the side and the judges across the top. Each column rolls down to one judge's
// conclusion, and each row rolls across to the two counts.
import fields
import icons { Icon }
import extra/data_table { Query }
import ../desk
import ../rules/appeal { max_issues }
import ../rules/outline { Issue }
import ../rules/settling
import ../rules/tally { Method }
import ../rules/views { Cell, Side }
import ../wording
import ./join_menu { JoinMenu }
import ./lock { Lock }
import ./view_button { ViewButton }

data Row { id: Int, number: Text, depth: Int, title: Text }
Row is fields.Fields

pub view TallyTable() {
  // The whole appeal goes last, where a sum would.
  live rows = (desk.lines[1..] + desk.lines[..1]).map(line => Row {
    id: line.id,
    number: line.number,
    depth: line.depth,
    title: line.title,
  })

  live columns = [data_table.column("title", "Issue", sortable: false, cell_class: "wrap")].list()
    + desk.judges.map(
      judge => drawn_column("{judge}", wording.judge_name(desk.appeal, judge), "judge")
    )
    + Method.all.map(method => drawn_column(method.name, wording.method_name(method), "count"))
  live table = data_table.table(@rows, row => "{row.id}", @columns, Query { page_size: max_issues })

  <data_table.Table table={@table} label="Views and counts" cards={false} class="tally pin-first">
    view header(index, column) {
      if column.field.to_int() is some(judge) {
        <JudgeHeader judge={judge} name={column.label}/>
      } else {
        <data_table.Header table={@table} index={index} column={column}/>
      }
    }
    view cell(row, field) { <TallyCell row={row} field={field}/> }
  </data_table.Table>
  <div class="under-table">
    <p class="hint">
      <span class="how-to narrow-only">"Scroll the table sideways for its two counts. "</span>
      <span class="how-to">
        "Click a view to change it, or type Y, N or U (undecided) down a column. "
        "A lock settles a view, a judge or a point so that it can’t move, and S settles a view. "
      </span>
      "Votes read yes–no, and it takes {tally.majority(desk.judges.size)} of {desk.judges.size} to win one."
      if not desk.appeal.settled.is_empty() { " A view with a closed lock is settled." }
    </p>
    <button
      class="ghost small"
      disabled={desk.appeal.settled.is_empty()}
      on.click={desk.change(it => settling.unsettle_all(edit it))}
    >
      <Icon name={icons.lock_open}/>"Unsettle all"
    </button>
  </div>
}

view JudgeHeader(judge: Int, name: Str) {
  <th scope="col" class="judge" aria-label={name}>
    <span class="judge-name" class.long={name.char_count() > 28}>{name}</span>
    <Lock cells={settling.views_of_judge(desk.appeal, judge)} label="every view of {name}"/>
    if desk.judges.size > 1 { <JoinMenu judge={judge} name={name}/> }
  </th>
}

fn drawn_column(field: Str, label: Str, cell_class: HtmlName) -> data_table.Column {
  data_table.column(field, label, sortable: false, cell_class: cell_class, has_data: false)
}

view TallyCell(row: Row, field: Str) {
  issue = desk.appeal.outline.find(row.id) else return

  if Method.from_name(field) is some(method) {
    <Count issue={issue} method={method}/>
  } else if field.to_int() is some(judge) {
    if issue.is_point() {
      <ViewButton
        cell={Cell { judge, point: row.id }}
        label={wording.cited(row.number, row.title)}
      />
    } else {
      <Finding side={tally.conclusion(issue, judge, desk.appeal.views)}/>
    }
  } else {
    <IssueLabel row={row} issue={issue}/>
  }
}

view IssueLabel(row: Row, issue: Issue) {
  <div
    class="issue"
    class.heading={not issue.is_point()}
    class.whole={row.depth == 0}
    style.--level="{max(row.depth - 1, 0)}"
  >
    if row.depth > 0 { <span class="issue-number">{row.number}</span> }
    <div>
      <span class="issue-title">{wording.issue_title(row.title)}</span>
      if not issue.is_point() {
        " " <small class="needs">{wording.requirement(issue)}</small>
      }
      if tally.is_split(issue, desk.judges, desk.appeal.views) {
        " " <small class="splits">"Counts differ"</small>
      }
    </div>
    if issue.is_point() {
      <Lock
        cells={settling.views_of_point(desk.appeal, row.id)}
        label="every view on {wording.cited(row.number, row.title)}"
        class="point-lock"
      />
    }
  </div>
}

// What follows from the views, which can't be set directly.
view Finding(side: Side?) {
  <span class="finding {wording.tone(side)}">{wording.finding_name(side)}</span>
}

view Count(issue: Issue, method: Method) {
  (judges, views) = (desk.judges, desk.appeal.views)
  side = tally.winner(method, issue, judges, views)

  <span class="result {wording.tone(side)}">
    <b>{wording.finding_name(side)}</b>
    " "
    if method == :by_judge or issue.is_point() {
      <small>
        "{tally.votes(issue, :yes, judges, views)}–{tally.votes(issue, :no, judges, views)}"
      </small>
    } else {
      <small>
        "{issue.parts.count(part => tally.carries(part, :yes, judges, views))} of {issue.parts.size}"
      </small>
    }
  </span>
}
