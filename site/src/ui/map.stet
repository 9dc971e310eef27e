// The garden, as it is at the moment that's being shown.
import ../art/picture
import ../art/plants { Plants }
import ../art/scenery { Scenery }
import ../office
import ../playback
import ../words { date }

pub view GardenMap() {
  <div class="map">
    <svg
      viewBox="0 0 {picture.width} {picture.height}"
      role="img"
      aria-label="The garden on {date(playback.today)}"
    >
      <Scenery ground={office.job.garden.ground}/>
      <Plants plants={office.now.plants}/>
    </svg>
  </div>
}
