import icons { Icon }
import widgets/dialog
import widgets/shortcuts
import ../keys
import ../playback
import ../rules/bill { gate_fee, van_fee, visit_fee }
import ../rules/cards { Crop }
import ../rules/clock { ticks_per_day }
import ../words { pounds }
import ./icon_button { IconButton }

pub view Help() {
  var is_open = false

  fn open() {
    playback.pause()
    @is_open = true
  }

  <IconButton label="How to play" on.click={open()}>
    <Icon name={icons.circle_question_mark}/>
  </IconButton>
  if @is_open {
    <dialog.Dialog aria-label="Terms and conditions" on.close={@is_open = false}>
      <h2 tabindex="-1" autofocus>"Terms and conditions"</h2>
      <Terms/>
      <shortcuts.Sheet commands={keys.commands}/>
      <footer><button class="primary" on.click={@is_open = false}>"I accept"</button></footer>
    </dialog.Dialog>
  }
}

view Terms() {
  <ol>
    <li><b>"The aim. "</b>"By the end of June, leave no brambles and no animals."</li>
    <li>
      <b>"The animals. "</b>
      "Each takes {ticks_per_day} steps or bites a day, and does the first thing on its card that it can. "
      "A frightened one runs for a lane, and once out, stays out. Only geese swim."
    </li>
    <li>
      <b>"Sight. "</b>"Hedges, trees and sheds block the view, but fences and plants don’t. "
      "Press an animal on the map to see what it sees."
    </li>
    <li>
      <b>"Gates. "</b>"Press a ⊕ on the map to hang a one-way gate from the start of the month. "
      "Press again to turn it around, and again to take it down."
    </li>
    <li>
      <b>"The gate fitter. "</b>
      "Where gates are allowed, book him to change one gap on any day, and choose the gap and its gate under the calendar. "
      "He takes the only van, so that day has no delivery. "
      "He works just before the day’s first turn that starts with no animal in the gap. "
      "His visit is wasted if the gap is already as asked, if a new gate would be one too many, or if the gap is never clear, and he doesn’t come back. "
      "No animal sees him, or sees him coming."
    </li>
    <li>
      <b>"The bill. "</b>
      "Rent is due for each day, or part of one, that an animal is inside the fence. "
      "A van is {pounds(van_fee)} and a gate is {pounds(gate_fee)}. "
      "A visit is {pounds(visit_fee)} with its van, wasted or not, plus {pounds(gate_fee)} if he hangs a gate in an empty gap. Nothing is refunded. "
      "A bitten rose is {pounds(Crop.rose.price)}, and a lettuce is {pounds(Crop.lettuce.price)}."
    </li>
  </ol>
}
