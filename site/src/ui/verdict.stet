// The two results side by side: judges behind their bench, and issues as the pillars of a
// courthouse.
import ../desk
import ../rules/tally { Method }
import ../rules/views { Side }
import ../wording

table Accord | headline: Str       | sign: Str {
  split      | "The counts split"  | "≠"
  agreed     | "The counts agree"  | "="
  half_open  | "One count is open" | "?"
  open       | "No result yet"     | "?"
}

table accord(by_judge: Side?, by_issue: Side?) -> Accord {
  none       | none       => :open
  none       | _          => :half_open
  _          | none       => :half_open
  some(:yes) | some(:yes) => :agreed
  some(:no)  | some(:no)  => :agreed
  _          | _          => :split
}

pub view Verdict() {
  live state = accord(desk.appeal.winner(:by_judge), desk.appeal.winner(:by_issue))

  <section class="verdict sheet" aria-label="Result">
    <Result method={:by_judge} detail={judges_detail()}><Bench/></Result>
    <div class="accord accord-{@state.name}">
      <span class="sign" aria-hidden="true">{@state.sign}</span>
      <h2 aria-live="polite">{@state.headline}</h2>
    </div>
    <Result method={:by_issue} detail={issues_detail()}><Courthouse/></Result>
  </section>
}

view Result(method: Method, detail: Str, children: view()) {
  live winner = desk.appeal.winner(method)

  <div class="result {wording.tone(@winner)}">
    <div class="picture">children()</div>
    <div class="words">
      <h3 class="eyebrow">{wording.method_name(method)}</h3>
      <p class="winner" aria-live="polite">{wording.outcome(desk.appeal, @winner)}</p>
      <p class="detail">{detail}</p>
      <p class="explanation">{explanation(method)}</p>
    </div>
  </div>
}

table explanation(method: Method) -> Str {
  :by_judge => "Each judge concludes, and then they vote."
  :by_issue => "They vote on each point, and then conclude."
}

fn judges_detail() -> Text {
  (yes, no) = (votes_for(:yes), votes_for(:no))
  "{yes} to allow the appeal, {no} to dismiss{still_open(desk.judges.size - yes - no)}"
}

fn still_open(count: Int) -> Text {
  if count > 0 { ", {count} open" } else { "" }
}

fn votes_for(side: Side) -> Int {
  tally.votes(desk.appeal.outline, side, desk.judges, desk.appeal.views)
}

fn issues_detail() -> Text {
  outline = desk.appeal.outline
  if outline.is_point() { return "There is only one point" }
  findings =
    outline.parts.map(part => tally.winner(:by_issue, part, desk.judges, desk.appeal.views))
  made_out = findings.count(side => side == :yes)
  "{made_out.with_noun("issue", "issues")} made out, {outline.parts_needed(:yes)} needed{still_open(findings.count(side => side is none))}"
}

view Bench() {
  <div class="bench">
    for judge in desk.judges {
      side = tally.conclusion(desk.appeal.outline, judge, desk.appeal.views)
      label = "{wording.judge_name(desk.appeal, judge)}: {wording.leaning(desk.appeal, side)}"
      <svg
        class="judge {wording.tone(side)}"
        viewBox="0 0 32 40"
        role="img"
        aria-label={label}
        data-tip={label}
      >
        <circle cx="16" cy="9" r="7"/>
        <path d="M2 40V30c0-7 6-11 14-11s14 4 14 11v10z"/>
        <path class="bands" d="M15.5 20l-3.5 10h3.5zM16.5 20l3.5 10h-3.5z"/>
      </svg>
    }
  </div>
}

// With more, a pillar is too narrow for the numbers that have two digits.
const max_numbered = 9

view Courthouse() {
  outline = desk.appeal.outline
  pillars = desk.lines.filter(line => line.depth == if outline.is_point() { 0 } else { 1 })

  <div class="pediment"></div>
  <div class="pillars" style.--count="{pillars.size}">
    for line in pillars key line.id {
      issue = outline.find(line.id) else continue
      side = tally.winner(:by_issue, issue, desk.judges, desk.appeal.views)
      label = "{wording.cited(line.number, line.title)}: {wording.finding_name(side)}"
      <div class="pillar {wording.tone(side)}" role="img" aria-label={label} data-tip={label}>
        if pillars.size <= max_numbered { {line.number} }
      </div>
    }
  </div>
}
