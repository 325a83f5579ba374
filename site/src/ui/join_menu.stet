// The menu by which one judge joins another, and what the page then says.
import widgets/menus { Menu, MenuItem }
import widgets/toasts
import ../desk
import ../wording

pub view JoinMenu(judge: Int, name: Str) {
  <Menu
    class="ghost join"
    aria-label="Have {name} join a colleague"
    popup_label="{name} joins"
    popup_class="colleagues"
  >
    view label() { "Join" }
    // A screen reader has this as the menu's name.
    <p class="joiner" aria-hidden="true">"{name} joins…"</p>
    for colleague in desk.judges.filter(other => other != judge) {
      <MenuItem on.click={join(judge, colleague)}>
        {wording.judge_name(desk.appeal, colleague)}
      </MenuItem>
    }
  </Menu>
}

fn join(judge: Int, colleague: Int) {
  outcome = desk.join(judge, colleague) else return
  toasts.show(
    announcement(
      wording.judge_name(desk.appeal, judge),
      wording.judge_name(desk.appeal, colleague),
      outcome.changed.size,
      outcome.kept.size,
    )
  )
}

fn announcement(judge: Str, colleague: Str, changed: Int, kept: Int) -> Text {
  if changed == 0 and kept == 0 { return "{judge} already agrees with {colleague}." }
  if changed == 0 {
    return "{judge} can’t join {colleague}, since they differ only where {judge}’s view is settled."
  }

  joined = "{judge} joined {colleague}, which changed {changed.with_noun("view", "views")}."
  if kept == 0 { return joined }
  "{joined} {judge} still differs on {kept.with_noun("settled view", "settled views")}."
}
