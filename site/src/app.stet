import widgets/dialog
import widgets/shortcuts
import widgets/tabs { Panel, Tabs }
import widgets/toasts
import widgets/tooltips
import ./desk
import ./rules/docket { Docket }
import ./ui/bench_editor { BenchEditor }
import ./ui/law_report { LawReport }
import ./ui/outline_editor { OutlineEditor }
import ./ui/reversals { Reversals }
import ./ui/stage { Stage }
import ./ui/tally_table { TallyTable }
import ./ui/top_bar { TopBar }
import ./ui/verdict { Verdict }
import ./wording

// Undo can't bring back a deleted appeal, so none is deleted without asking.
claim before desk.delete(_) { dialog.confirm returned true }
claim before Docket.remove(_, _) { dialog.confirm returned true }

type Command = undo | redo

const commands: List<shortcuts.Command<Command>> = [
  shortcuts.Command { id: :undo, label: "Undo", keys: "mod+z" },
  shortcuts.Command { id: :redo, label: "Redo", keys: "mod+shift+z" },
  shortcuts.Command { id: :redo, label: "Redo", keys: "mod+y" },
]

view Page() {
  var listener = shortcuts.Listener()

  <div
    on.keydown={if @listener.press(event, commands) is some(command) { run(command) }}
    on.focusin={desk.end_typing()}
  >
    <TopBar/>
    <Brief/>
    <dialog.ConfirmDialog/>
    <toasts.ToastList/>
    <tooltips.Tooltips/>
  </div>
}

fn run(command: Command) {
  match command {
    :undo => desk.undo()
    :redo => desk.redo()
  }
}

view Brief() {
  <main>
    if desk.loss is some(loss) {
      <p class="alert warning" role="alert">
        match loss {
          :every_appeal => "The appeals saved in this browser couldn’t be read, so the page has started again from the examples."
          :some_appeals => "Some of the appeals saved in this browser couldn’t be read, so they’re missing or out of date."
        }
      </p>
    }
    if desk.is_unsaved {
      <p class="alert danger" role="alert">
        "Your changes aren’t being saved in this browser. To keep an appeal, choose Share and then Save a file."
      </p>
    }
    <hgroup>
      <h1>{wording.case_name(desk.appeal)}</h1>
      <p>{desk.appeal.facts}</p>
    </hgroup>
    <Verdict/>
    <Tabs
      id="stages"
      class="stages"
      aria-label="Work on"
      items={Stage.all}
      selected={stage.current}
      on.select={stage.show(value)}
    >
      view label(each) { {each.label} }
    </Tabs>
    <Panel id="stages" class="stage" key={desk.open_id}>
      match stage.current {
        :tally => <Counting/>
        :outline => <OutlineEditor/>
        :bench => <BenchEditor/>
      }
    </Panel>
  </main>
}

view Counting() {
  <div class="counting" class.large-bench={tally_table.has_large_bench}>
    <div><TallyTable/></div>
    <div class="beside"><Reversals/></div>
    <LawReport/>
  </div>
}
