// The month's bookings. Choosing a day shows the garden on that morning.
import ../art/beasts { Portrait }
import ../office
import ../playback
import ../rules/cards { Species }
import ../rules/clock
import ../rules/plan { Day, Delivery, days_in_month }
import ../words { date }

pub view Calendar() {
  <div class="days" role="group" aria-label="Delivery calendar">
    for weekday in ["Mon", "Tue", "Wed", "Thu", "Fri", "Sat", "Sun"] {
      <span class="weekday" aria-hidden="true">{weekday}</span>
    }
    for day in 1..=days_in_month { <DayCell day={day}/> }
    <p class="key">"Pick a day, then book from a card. A stripe marks each day of rent."</p>
  </div>
}

view DayCell(day: Day) {
  live booking = office.bookings.delivery_on(day)

  // Vans come at dawn, so whoever is inside at any time of a day is inside then.
  live guests = Species.all.filter(it => office.outcome.scenes[clock.dawn_of(day)].present(it) > 0)

  <button
    id="day-{day}"
    class="plain day"
    aria-label={label(day, @booking)}
    aria-pressed={day == playback.today}
    on.click={playback.go_to_day(day)}
  >
    <span class="date">{day}</span>
    if @booking is some(van) {
      <span class="booking species-{van.species.name}">
        <Portrait species={van.species}/>
        if van.count > 1 { <b>"×{van.count}"</b> }
      </span>
    }
    <span class="stripes">
      for species in @guests { <span class="stripe species-{species.name}"></span> }
    </span>
  </button>
}

fn label(day: Day, booking: Delivery?) -> Text {
  van = booking else return date(day)
  "{date(day)}: {van.species.counted(van.count)} by the {van.lane.name} lane"
}
