// The garden, as it is at the moment that's being shown. presses.stet says what a press on it does.
import ../art/foresight { BlindSpots, Trails }
import ../art/gate { Gateway }
import ../art/herd { Herd }
import ../art/picture
import ../art/plants { Plants }
import ../art/scenery { Scenery }
import ../art/staging
import ../names { full_name }
import ../narration { activity }
import ../office
import ../playback
import ../rules/clock
import ../rules/grid { Spot }
import ../rules/ground { Ground }
import ../rules/plan { way_at }
import ../words { date }
import ./presses { PressArea }
import ./vans { FitterAtWork, Vans }

// The map has two layers, so that the garden isn't repainted each time that an animal moves.
pub view GardenMap() {
  live gaps = office.job.garden.ground.spots_of(:gap)

  <PressArea class="map" class.paused={not playback.is_playing}>
    <svg viewBox="0 0 {picture.width} {picture.height}" aria-hidden="true">
      <Scenery ground={office.job.garden.ground}/>
      <Plants plants={office.now.plants}/>
      for at in @gaps key at { <Gateway at={at} facing={way_at(office.gates_now, at)}/> }
    </svg>
    <AnimalLayer ground={office.job.garden.ground}/>
    for at in @gaps key at { <GapButton at={at}/> }
  </PressArea>
  if not @gaps.is_empty() {
    <p class="gates-key">
      "Pressing a gap changes its gate "
      <b>"from the start of the month"</b>
      ". Later changes need the fitter."
    </p>
  }
}

view AnimalLayer(ground: Ground) {
  live watched = if_present(presses.picked)

  <svg
    class="animals"
    viewBox="0 0 {picture.width} {picture.height}"
    role="group"
    aria-label="The garden on {date(playback.today)}"
  >
    if @watched is some(id) {
      <BlindSpots ground={ground} animal={office.now.animals[id]}/>
    }
    if not playback.is_playing { <Trails month={office.month} tick={playback.tick}/> }
    <Vans/>
    <Herd
      figures={staging.figures(office.month, ground, playback.time)}
      on.press={presses.report(:animal(value))}
    >
      <FitterAtWork/>
    </Herd>
  </svg>
  if @watched is some(id) { <Caption id={id}/> }
}

fn if_present(id: Size?) -> Size? {
  animal = try office.now.animals.get(try id)
  if animal.is_present() { id } else { none }
}

view Caption(id: Size) {
  live next = office.month.scenes[min(playback.tick + 1, clock.last_tick)]

  <p class="caption">
    "{full_name(@next, id)} is {activity(office.job.garden.ground, @next, id)}."
  </p>
}

// A clear button that lies over the gate's drawing. It changes the starting gate, so once the
// fitter has left another in its place, it has a tag that says what the starting one is.
view GapButton(at: Spot) {
  live facing = way_at(office.gates_now, at)
  live starting = office.plan.gate_at(at)
  live state = if @facing == @starting {
    words.gate(@facing)
  } else {
    "{words.gate(@facing)}. At the start of the month: {words.gate(@starting)}"
  }

  live is_last_way = office.job.next_gate(office.plan, at) is none

  <button
    id="gap-{at.x}-{at.y}"
    class="plain gap-button"
    style.left="{100.0 * picture.center(at).x / F64(picture.width)}%"
    style.top="{100.0 * picture.center(at).y / F64(picture.height)}%"
    aria-label="Gap at column {at.x}, row {at.y}: {@state}"
    data-tip={
      if @starting is none {
        "Hang a gate from the start of the month"
      } else if @is_last_way {
        "Take down the starting gate"
      } else {
        "Turn the starting gate around"
      }
    }
    on.click={presses.report(:gap(at))}
  >
    if office.has_visits { <span class="tag gap-name">{words.gap(at)}</span> }
    if @facing != @starting {
      <span class="tag starting">"start: {@starting?.name else "none"}"</span>
    }
  </button>
}
