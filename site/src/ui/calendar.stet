// The month's bookings. Choosing a day shows the garden on that morning.
import page
import extra/sortable/dragging
import ../art/beasts { Portrait }
import ../art/workman { FitterPortrait }
import ../office
import ../playback
import ../rules/cards { Species }
import ../rules/clock
import ../rules/plan { Day, Delivery, Visit, days_in_month }
import ../words { date }

pub view Calendar() {
  var held: Day? = none
  var target: Day? = none
  var is_called_off = false
  live drag = dragging.drag<Day>(
    on.lift: @held = value,
    on.follow: aim(),
    on.drop: put_down(),
    on.cancel: let_go(),
  )

  fn aim() { @target = day_under(@drag.pointer) }

  fn let_go() { (@held, @target) = (none, none) }

  fn press(day: Day, handle: EventHandle) {
    @is_called_off = false
    if not office.plan.is_free(day) { @drag.begin(day, handle) }
  }

  fn call_off() {
    if not @drag.is_pressed { return }
    @is_called_off = true
    @drag.stop()
    let_go()
  }

  // A drag that's let go where it began ends in a click. A key's click has a count of 0.
  fn pick(day: Day, click_count: Int) {
    if not @is_called_off or click_count == 0 { playback.go_to_day(day) }
  }

  task heed_escape {
    run while @drag.is_pressed

    await Window.wait_for_key("Escape")
    call_off()
  }

  // Under another plan, the day that was pressed may have another booking, or none.
  task heed_changes {
    restart on office.plan, office.job_number

    call_off()
  }

  fn put_down() {
    if @held is some(from) and @target is some(to) { office.move_booking(from, to) }
    let_go()
  }

  <div
    class="days"
    role="group"
    aria-label="Delivery calendar"
    on.touchmove={if @drag.is_lifted { event.prevent_default() }}
  >
    for weekday in ["Mon", "Tue", "Wed", "Thu", "Fri", "Sat", "Sun"] {
      <span class="weekday" aria-hidden="true">{weekday}</span>
    }
    for day in 1..=days_in_month {
      <DayCell
        day={day}
        is_target={@target == day}
        on.pointerdown={press(day, event.handle)}
        on.click={pick(day, event.click_count)}
      />
    }
    <p class="key">
      "Pick a day, then book from a card. Drag a booking to move it. Stripes mark the days of rent."
    </p>
  </div>
  if @held is some(day) and not office.plan.is_free(day) {
    <div class="in-hand" style.left="{@drag.pointer.x}px" style.top="{@drag.pointer.y}px">
      match office.plan.delivery_on(day) {
        some(van) => <Portrait species={van.species}/>
        none => <FitterPortrait/>
      }
    </div>
  }
}

fn day_under(pointer: dragging.Point) -> Day? {
  for day in 1..=days_in_month {
    cell = page.rect("#day-{day}") else continue
    if 0.0 <= pointer.x - cell.x <= cell.width and 0.0 <= pointer.y - cell.y <= cell.height {
      return day
    }
  }

  none
}

view DayCell(day: Day, is_target: Bool, ...button) {
  live booking = office.plan.delivery_on(day)
  live visit = office.plan.visit_on(day)
  live is_wasted = office.month.outcome_on(day)?.is_wasted == true

  // Vans come at dawn, so whoever is inside at any time of a day is inside then.
  live guests = Species.all.filter(it => office.month.scenes[clock.dawn_of(day)].present(it) > 0)

  <button
    id="day-{day}"
    class="plain day"
    class.target={is_target}
    aria-label={
      if @visit is some(visit) { visit_label(day, visit, @is_wasted) } else { label(day, @booking) }
    }
    aria-pressed={day == playback.today}
    ...
  >
    <span class="date">{day}</span>
    if @booking is some(van) {
      <span class="booking species-{van.species.name}">
        <Portrait species={van.species}/>
        if van.count > 1 { <b>"×{van.count}"</b> }
      </span>
    }
    if @visit is not none {
      <span class="booking fitter" class.wasted={@is_wasted}>
        <FitterPortrait/>
        if @is_wasted { <b>"wasted"</b> }
      </span>
    }
    <span class="stripes">
      for species in @guests { <span class="stripe species-{species.name}"></span> }
    </span>
  </button>
}

fn label(day: Day, booking: Delivery?) -> Text {
  van = booking else return date(day)
  "{date(day)}: {van.species.counted(van.count)} by the {van.lane.name} lane"
}

fn visit_label(day: Day, visit: Visit, is_wasted: Bool) -> Text {
  warning = if is_wasted { ", wasted" } else { "" }
  "{date(day)}: the fitter, {words.gap(visit.at)}, {words.gate(visit.way)}{warning}"
}
