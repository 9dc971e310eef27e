// The garden, as it is at the moment that's being shown.
import ../art/herd { Herd }
import ../art/picture
import ../art/plants { Plants }
import ../art/scenery { Scenery }
import ../art/staging
import ../art/van { Van }
import ../office
import ../playback
import ../rules/clock
import ../rules/grid { Spot }
import ../rules/plan { days_in_month }
import ../words { date }

pub view GardenMap() {
  <div class="map" class.paused={not playback.is_playing}>
    <svg
      viewBox="0 0 {picture.width} {picture.height}"
      role="img"
      aria-label="The garden on {date(playback.today)}"
    >
      <Scenery ground={office.job.garden.ground}/>
      <Plants plants={office.now.plants}/>
      <Herd figures={staging.figures(office.outcome, office.job.garden.ground, playback.time)}/>
      <Vans/>
    </svg>
  </div>
}

// Today's van may still be leaving, or tomorrow's may be on its way.
view Vans() {
  for day in playback.today..=min(playback.today + 1, days_in_month) {
    delivery = office.bookings.delivery_on(day) else continue
    x = office.job.garden.entrance(delivery.lane).x
    stop = Spot { x, y: if delivery.lane == :back { 0 } else { grid.rows - 1 } }
    <Van stop={stop} since_dawn={playback.time - F64(clock.dawn_of(day))}/>
  }
}
