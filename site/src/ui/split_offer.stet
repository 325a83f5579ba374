// The offer to split counts that don't split yet, or the reason why they can't be.
import icons { Icon }
import widgets/toasts
import ../desk
import ../rules/split { find_split, is_ruled_out }
import ../rules/split_room { can_split }
import ../rules/views { newly_held }

pub view SplitOffer() {
  <article class="split-offer">
    if can_split(desk.appeal.outline, desk.judges.size) {
      if is_ruled_out(desk.appeal.outline, desk.judges, desk.appeal.views, desk.appeal.settled) {
        <p>"The settled views leave no split."</p>
      } else {
        <p>"Want a problem that could go either way?"</p>
        <button class="primary" on.click={split_the_counts()}>
          <Icon name={icons.split}/>"Split the counts"
        </button>
      }
    } else if desk.judges.size < 3 {
      <p>"No views can split the counts here. That takes at least three judges."</p>
    } else {
      <p>
        "No views can split the counts here. One side’s case has to rest on more points at once."
      </p>
    }
  </article>
}

fn split_the_counts() {
  views = find_split(desk.appeal.outline, desk.judges, desk.appeal.views, desk.appeal.settled)
    else return toasts.show("No split was found.")
  count = newly_held(desk.appeal.views, views).size
  if desk.adopt(views) {
    toasts.show("Changed {count.with_noun("view", "views")} to split the counts.")
  }
}
