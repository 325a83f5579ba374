// The parties, the facts and the judges.
import icons { Icon }
import extra/sortable { Sortable }
import ../desk
import ../rules/appeal { Judge, max_judges }
import ../rules/drafting
import ../rules/settling
import ../rules/tally { majority }
import ../wording

pub view BenchEditor() {
  <div class="editor">
    <Parties/>
    <Judges/>
  </div>
}

view Parties() {
  <section class="sheet" aria-labelledby="parties-title">
    <h2 id="parties-title" class="eyebrow">"The case"</h2>
    <div class="parties">
      <label>
        "Appellant"
        <input
          id="appellant"
          autocomplete="off"
          value={desk.appeal.appellant}
          on.input={desk.type_in(:appellant, value)}
        />
        <small>"Every “yes” helps this side."</small>
      </label>
      <label>
        "Respondent"
        <input
          id="respondent"
          autocomplete="off"
          value={desk.appeal.respondent}
          on.input={desk.type_in(:respondent, value)}
        />
        <small>"Every “no” helps this side."</small>
      </label>
    </div>
    <label>
      "Facts"
      <textarea
        placeholder="What happened, in a few sentences"
        value={desk.appeal.facts}
        on.input={desk.type_in(:facts, value)}
      ></textarea>
    </label>
  </section>
}

view Judges() {
  live size = desk.judges.size

  <section class="sheet" aria-labelledby="judges-title">
    <h2 id="judges-title" class="eyebrow">"The bench"</h2>
    <Sortable
      items={desk.appeal.bench}
      id={judge => judge.id}
      name={judge => wording.judge_name(desk.appeal, judge.id)}
      label="Judges"
      class="judges"
      by_handle_only
      on.move={reseat(value)}
    >
      view row(judge) { <JudgeRow judge={judge}/> }
    </Sortable>
    <p class="seats-note">
      "A majority is {majority(@size)} of {@size}."
      if @size % 2 == 0 { " An even bench can tie, and then nobody wins." }
      if @size == max_judges { " The bench is full." }
    </p>
    <div class="row">
      <button disabled={@size == max_judges} on.click={add_judge()}>
        <Icon name={icons.plus}/>"Add a judge"
      </button>
      <button
        class="ghost end"
        disabled={desk.appeal.views.all((cell, _) => desk.appeal.settled.has(cell))}
        on.click={desk.change(it => settling.clear_views(edit it))}
      >
        "Clear all views"
      </button>
    </div>
  </section>
}

view JudgeRow(judge: Judge) {
  live seat = (desk.judges.find(judge.id) else 0) + 1

  <div class="judge">
    <input
      id="judge-{judge.id}"
      aria-label="Name of judge {@seat}"
      autocomplete="off"
      placeholder="Judge {@seat}"
      value={judge.name}
      on.input={desk.type_in(:judge(judge.id), value)}
    />
    <button
      class="ghost icon"
      aria-label="Remove {wording.judge_name(desk.appeal, judge.id)}"
      disabled={desk.judges.size == 1}
      on.click={desk.change(it => drafting.remove_judge(edit it, judge.id))}
    >
      <Icon name={icons.x}/>
    </button>
  </div>
}

fn add_judge() {
  var added: Int? = none
  desk.change(it => added = drafting.add_judge(edit it))
  if added is some(id) { Window.focus("judge-{id}") }
}

fn reseat(move: sortable.Move<Int>) {
  var judges: List<Judge> = copy desk.appeal.bench
  move.apply(edit judges, judge => judge.id)
  desk.change(it => _ = drafting.set_bench(edit it, judges))
}
