// The gate fitter. Like the animals, he faces right and stands on the bottom of his square.
import ../rules/fitter { Outcome }
import ../rules/grid { Spot }
import ./herd { Bubble }
import ./picture { Point, center }
import ./props { Shadow }

// His van drops him off this many ticks before dawn, since he may work before the first turn.
pub const head_start = 1.0

// `since_dawn` and `since_end` are the ticks since his day began, and since the visit was over.
// He hurries from the van to one side of the gap, and fades away when he's done.
pub view Fitter(stop: Spot, gap: Spot, outcome: Outcome, since_dawn: F64, since_end: F64) {
  live walked = min(1.5 * (since_dawn + head_start), 1.0)

  // He stands half a row back, so that his bubble is above the gap's name on a phone, and falls
  // between two rows of the animals' bubbles.
  live station = center(gap) + Point { x: -56.0, y: -32.0 }
  live point = center(stop) + (@station - center(stop)) * @walked
  live is_working = not outcome.is_wasted and since_end > -0.3

  if since_dawn > -head_start and since_end < 2.0 {
    <g
      class="workman"
      class.walking={@walked < 1.0}
      class.working={@is_working}
      transform={@point.translation()}
      opacity={min(2.0 - since_end, 1.0)}
      pointer-events="none"
    >
      <Shadow width={14}/>
      <Workman/>
      if since_dawn >= 0.0 {
        <Bubble text={if since_end < 0.0 { "Shift!" } else { remark_on(outcome) }}/>
      }
    </g>
  }
}

table remark_on(outcome: Outcome) -> Str {
  :hung       => "Up she goes"
  :turned     => "About turn"
  :taken_down => "Timber!"
  :already_so => "Tea, then?"
  :over_limit => "Not allowed"
  :blocked    => "I give up"
}

view Workman() {
  <g class="ink">
    for x in [-7, 1] {
      <rect x={x} y="2" width="6" height="18" rx="2" fill="#2f6b5e"/>
      <path d="M{x + 1} 20h6" stroke-width="4"/>
    }
    <path d="M-10 6v-16q0-7 10-7t10 7v16z" fill="#f1e6cd"/>
    <path d="M-10 8v-9h4v-15h2v5h8v-5h2v15h4v9z" fill="#2f6b5e"/>
    <circle cy="-24" r="9" fill="#e8b48f"/>
    <circle cx="4" cy="-25" r="1.5" fill="#241c19" stroke="none"/>
    <path d="M0-18q5-6 11 0z" fill="#ddd6cc" stroke-width="1"/>
    <path d="M-10-27q0-9 9-9q7 0 16 7z" fill="#8b7a62"/>
    <g class="mallet">
      <path d="M10-2l11-17 3 2-11 17z" fill="#cf9a5c"/>
      <path d="M18-28l14 9-5 8-14-9z" fill="#8b6240"/>
      <circle cx="12" cy="-3" r="3.2" fill="#e8b48f"/>
    </g>
  </g>
}

pub view FitterPortrait() {
  <svg class="portrait" viewBox="-34 -42 72 66" aria-hidden="true"><Workman/></svg>
}
