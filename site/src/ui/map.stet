// The garden, as it is at the moment that's being shown.
import ../art/gate { Gateway }
import ../art/herd { Herd }
import ../art/picture
import ../art/plants { Plants }
import ../art/scenery { Scenery }
import ../art/staging
import ../art/van { Van }
import ../office
import ../playback
import ../rules/clock
import ../rules/grid { Spot }
import ../rules/plan { days_in_month }
import ../words { date }

pub view GardenMap() {
  live gaps = office.job.garden.ground.spots_of(:gateposts)

  <div class="map" class.paused={not playback.is_playing}>
    <svg
      viewBox="0 0 {picture.width} {picture.height}"
      role="img"
      aria-label="The garden on {date(playback.today)}"
    >
      <Scenery ground={office.job.garden.ground}/>
      <Plants plants={office.now.plants}/>
      for at in @gaps key at { <Gateway at={at} facing={office.bookings.gate_at(at)}/> }
      <Herd figures={staging.figures(office.outcome, office.job.garden.ground, playback.time)}/>
      <Vans/>
    </svg>
    for at in @gaps key at { <GateButton at={at}/> }
  </div>
}

// A clear button that lies over the gate's drawing.
view GateButton(at: Spot) {
  live facing = office.bookings.gate_at(at)
  live state = if @facing is some(way) { "gate leading {way.name}" } else { "no gate" }
  live is_last_way = office.job.next_gate(office.bookings, at) is none

  <button
    id="posts-{at.x}-{at.y}"
    class="plain posts"
    style.left="{100.0 * picture.center(at).x / F64(picture.width)}%"
    style.top="{100.0 * picture.center(at).y / F64(picture.height)}%"
    aria-label="Gap at column {at.x}, row {at.y}: {@state}"
    data-tip={
      if @facing is none {
        "Hang a one-way gate"
      } else if @is_last_way {
        "Take it down"
      } else {
        "Turn it around"
      }
    }
    on.click={office.switch_gate(at)}
  ></button>
}

// Today's van may still be leaving, or tomorrow's may be on its way.
view Vans() {
  for day in playback.today..=min(playback.today + 1, days_in_month) {
    delivery = office.bookings.delivery_on(day) else continue
    x = office.job.garden.entrance(delivery.lane).x
    stop = Spot { x, y: if delivery.lane == :back { 0 } else { grid.rows - 1 } }
    <Van stop={stop} since_dawn={playback.time - F64(clock.dawn_of(day))}/>
  }
}
