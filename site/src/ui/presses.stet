// What a press on the map does: it picks an animal, or changes a gap's starting gate. The controls
// on the map only `report` themselves. The event then bubbles up to the PressArea, which decides.
import page
import ../office
import ../rules/grid { Spot }

pub type Target = gap(Spot) | animal(Size)

// The animal whose view the map shows.
pub var picked: Size? = none

// What the pointer came down on, and which control the browser then gave the click or the key to.
var landed_on: Target? = none
var reported: Target? = none

// Under another plan, the same id may be another animal's.
task forget_pick {
  restart on office.plan, office.job_number

  @picked = none
}

pub fn report(control: Target) { @reported = control }

pub view PressArea(children: view(), ...div) {
  // A click has a count of 0 if it came from a key or from voice control.
  <div
    role="presentation"
    on.pointerdown={@landed_on = target_under(event.client_x, event.client_y)}
    on.pointercancel={@landed_on = none}
    on.click={press(if event.click_count > 0 { @landed_on.take() } else { none })}
    on.keydown={press(none)}
    ...
  >
    children()
  </div>
}

// `under_pointer` is none for a press on bare ground, or with no pointer.
fn press(under_pointer: Target?) {
  match target_meant(under_pointer, @reported.take()) {
    some(:gap(at)) => office.switch_gate(at)
    some(:animal(id)) => @picked = if @picked == id { none } else { id }
    none => {}
  }
}

// On a phone, a gap's button is wider than its square, and the browser moves a tap to whichever
// control it thinks was meant, so the two can disagree. The order of these steps is the rule.
fn target_meant(under_pointer: Target?, control: Target?) -> Target? {
  // A gap's own square is the gate's, even with an animal in it.
  if under_pointer is some(:gap(_)) { return under_pointer }

  // Elsewhere an animal comes before a gap. Between two animals, the browser knows whose drawing
  // was hit, which is more exact than a box.
  if control is some(:animal(_)) { return control }
  if under_pointer is some(:animal(_)) { return under_pointer }

  // That leaves a key on a gap, the ground close to one, or nothing.
  control
}

// The gap whose own square has this point of the window, or else the nearest animal whose box does.
fn target_under(x: F64, y: F64) -> Target? {
  map = try page.rect(".animals")
  side = map.width / F64(grid.columns)
  for at in office.job.garden.ground.spots_of(:gap) {
    (left, top) = (map.x + side * F64(at.x), map.y + side * F64(at.y))
    if left <= x < left + side and top <= y < top + side { return :gap(at) }
  }

  var nearest: Target? = none, least = map.width
  for id in 0..office.now.animals.size {
    box = page.rect("#animal-{id}") else continue
    (across, down) = ((box.x + box.width / 2.0 - x).abs(), (box.y + box.height / 2.0 - y).abs())
    if across <= box.width / 2.0 and down <= box.height / 2.0 and across + down < least {
      (nearest, least) = (:animal(id), across + down)
    }
  }

  nearest
}
