// Which reasoning commands a majority, told as the opinions that the bench would hand down.
import ../desk
import ../rules/opinions { Opinion, Standing }
import ../rules/report { report_on }
import ../rules/tally
import ../wording
import ./citation { Citation }

table standing_name(standing: Standing) -> Str {
  :majority    => "Majority opinion"
  :plurality   => "Plurality opinion"
  :concurrence => "Concurrence"
  :dissent     => "Dissent"
  :separate    => "Separate opinion"
}

pub view LawReport() {
  live report = report_on(desk.appeal)

  <section class="report" aria-labelledby="report-title">
    <header>
      <h2 id="report-title">
        if @report.majority_side is some(side) {
          "Reasoning for {wording.party(desk.appeal, side)} commands a majority"
        } else {
          "No line of reasoning commands a majority"
        }
      </h2>
      <p>
        "A line of reasoning is a set of points that decides the appeal. It commands a majority when the same {tally.majority(desk.judges.size)} of {desk.judges.size.with_noun("judge", "judges")} hold all of it."
      </p>
    </header>
    <div class="opinions">
      if @report.patchwork is some(opinion) { <Patchwork opinion={opinion}/> }
      for at, filing in @report.filings key at {
        (standing, opinion) = (filing.standing, filing.opinion)
        <OpinionCard
          title={standing_name(standing)}
          opinion={opinion}
          class="opinion-{standing.name}"
        >
          <b>{names(opinion.judges)}</b> ", for {wording.party(desk.appeal, opinion.side)}"
        </OpinionCard>
      }
    </div>
    if not @report.silent.is_empty() {
      <p class="silent">"Too undecided to join an opinion: {names(@report.silent)}."</p>
    }
  </section>
}

fn names(judges: [Int]) -> Text {
  wording.listed(judges.map(judge => wording.judge_name(desk.appeal, judge)))
}

// The issue-by-issue count can rest on reasoning that few of the judges, or none, would sign.
view Patchwork(opinion: Opinion) {
  holders = if opinion.judges.is_empty() {
    "no judge holds"
  } else {
    "only {names(opinion.judges)} would sign"
  }

  <OpinionCard title="Pieced together by issue" opinion={opinion} class="patchwork">
    "Each of these has its own majority for {wording.party(desk.appeal, opinion.side)}, but {holders} them all."
  </OpinionCard>
}

view OpinionCard(title: Str, opinion: Opinion, children: view(), ...article) {
  <article class="opinion sheet {wording.tone(opinion.side)}" ...>
    <header>
      <h3 class="eyebrow">{title}</h3>
      <span class="seats" role="img" aria-label="{opinion.judges.size} of {desk.judges.size}">
        for judge in desk.judges { <span class.joins={opinion.judges.has(judge)}></span> }
      </span>
    </header>
    <p>children()</p>
    <ul>
      for line in desk.lines key line.id {
        if opinion.grounds.has(line.id) {
          <li>
            <b class="toned">
              {if opinion.side == :yes { "Accepts" } else { "Rejects" }}
            </b> " "
            <span><Citation line={line}/></span>
          </li>
        }
      }
    </ul>
  </article>
}
