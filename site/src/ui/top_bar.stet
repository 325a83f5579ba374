// The page's name, the docket of appeals, and Undo.
import icons { Icon }
import widgets/dialog
import widgets/menus { Menu, MenuItem, RadioItem }
import ../desk
import ../rules/appeal { Appeal }
import ../wording
import ./sharing { Sharing }
import ./stage

pub view TopBar() {
  <header class="top-bar">
    <span class="name">
      <Icon name={icons.scale}/>
      <span>"How the Bench Splits"</span>
      <small class="wide-only">"Count one panel two ways, and see who wins each"</small>
    </span>
    <button
      class="ghost icon"
      aria-label="Undo"
      data-tip="Undo"
      disabled={not desk.can_undo}
      on.click={desk.undo()}
    >
      <Icon name={icons.undo_2}/>
    </button>
    <button
      class="ghost icon"
      aria-label="Redo"
      data-tip="Redo"
      disabled={not desk.can_redo}
      on.click={desk.redo()}
    >
      <Icon name={icons.redo_2}/>
    </button>
    <DocketMenu/>
    <Sharing/>
  </header>
}

view DocketMenu() {
  <Menu class="ghost" aria-label="Appeals">
    view label() {
      <Icon name={icons.library_big}/><span class="wide-only">"Appeals"</span>
    }
    for entry in desk.entries {
      <RadioItem checked={entry.id == desk.open_id} on.click={desk.open(entry.id)}>
        <i>{wording.case_name(entry.appeal)}</i>
        if entry.appeal.is_split() { " " <span class="badge warning">"Split"</span> }
      </RadioItem>
    }
    <hr/>
    <MenuItem on.click={start_new()}><Icon name={icons.plus}/>"New appeal"</MenuItem>
    <MenuItem on.click={duplicate()}>
      <Icon name={icons.copy_icon}/>"Make a copy of this one"
    </MenuItem>
    <MenuItem on.click={delete(desk.open_id, wording.case_name(desk.appeal))}>
      <Icon name={icons.trash_2}/>"Delete this one…"
    </MenuItem>
  </Menu>
}

fn start_new() {
  desk.add(Appeal.blank())
  stage.show(:bench)
  Window.focus("appellant")
}

fn duplicate() {
  desk.add(Appeal { ..desk.appeal, respondent: "{wording.plain_party(desk.appeal, :no)} (copy)" })
}

action delete(id: Int, name: Text) {
  skip if running

  if await dialog.confirm(
    "Delete {name}?",
    detail: "This can’t be undone.",
    accept: "Delete",
    is_destructive: true,
  ) {
    desk.delete(id)
  }
}
