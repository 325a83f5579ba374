// The button that settles a view, a judge or a point, and shows whether it's settled.
import icons { Icon }
import ../desk
import ../rules/settling
import ../rules/views { Cell }

pub view Lock(cells: List<Cell>, label: Str, ...button) {
  live is_settled = settling.are_settled(desk.appeal, cells)

  <button
    class="plain lock"
    aria-label="Settle {label}"
    aria-pressed={@is_settled}
    on.click={desk.toggle_settled(cells)}
    ...
  >
    <Icon name={if @is_settled { icons.lock } else { icons.lock_open }}/>
  </button>
}
