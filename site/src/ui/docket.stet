// The details of the chosen day's delivery or visit. docket.css keeps room for the tallest, so see
// there before you add a control or a message.
import icons { Icon }
import ../narration
import ../office
import ../playback
import ../rules/bill { van_fee }
import ../rules/grid { Direction }
import ../rules/plan { Delivery, Lane, Visit, days_in_month, van_capacity }
import ../words { capitalized, date, pounds }
import ./icon_button { IconButton }

pub view Docket() {
  <div class="docket" class.has-fitter={office.job.garden.gate_limit > 0} tabindex="-1">
    if office.plan.delivery_on(playback.today) is some(van) {
      <p><b>"{date(playback.today)}:"</b>" {van.species.counted(van.count)}"</p>
      <div class="van-choices"><Choices van={van}/></div>
      <Tools cancel_label="Cancel delivery" on.cancel={office.set_todays_delivery(none)}/>
    } else if office.plan.visit_on(playback.today) is some(visit) {
      <VisitOutcome/>
      <Tools cancel_label="Cancel visit" on.cancel={office.set_todays_visit(none)}/>
      <div class="visit-choices"><VisitChoices visit={visit}/></div>
    } else {
      <p><b>"{date(playback.today)}:"</b>" no delivery. The van costs {pounds(van_fee)} a trip."</p>
    }
  </div>
}

view Choices(van: Delivery) {
  <div class="segmented" role="group" aria-label="How many">
    for count in 1..=van_capacity {
      <button
        class="small"
        aria-label={van.species.counted(count)}
        aria-pressed={count == van.count}
        on.click={office.set_todays_delivery(Delivery { ..van, count })}
      >
        {count}
      </button>
    }
  </div>
  <div class="segmented" role="group" aria-label="Which lane">
    for lane in Lane.all {
      <button
        class="small"
        aria-label="{capitalized(lane.name)} lane"
        aria-pressed={lane == van.lane}
        on.click={office.set_todays_delivery(Delivery { ..van, lane })}
      >
        {capitalized(lane.name)}
      </button>
    }
  </div>
}

view VisitOutcome() {
  if office.month.outcome_on(playback.today) is some(outcome) {
    <p class="visit" class.wasted={outcome.is_wasted} role="status">
      <b>"{date(playback.today)}, the fitter’s visit:"</b>" {narration.upshot(outcome)}."
    </p>
  }
}

view VisitChoices(visit: Visit) {
  live gaps = office.job.garden.ground.spots_of(:gap)
  live ways = office.job.ways_through(visit.at)

  fn choose_gap(name: Str) {
    at = @gaps.first_where(it => words.gap(it) == name) else panic("each option is a gap")
    office.set_todays_visit(office.job.redirect(visit, at))
  }

  <select aria-label="Which gap" value={words.gap(visit.at)} on.change={choose_gap(value)}>
    for at in @gaps key at { <option value={words.gap(at)}>{words.gap(at)}</option> }
  </select>
  <div class="segmented" role="group" aria-label="How the fitter is to leave it">
    <Way visit={visit} way={@ways.0}/>
    <Way visit={visit} way={@ways.1}/>
    <Way visit={visit} way={none}/>
  </div>
}

view Way(visit: Visit, way: Direction?) {
  <button
    class="small"
    aria-label={capitalized(words.gate(way))}
    aria-pressed={way == visit.way}
    on.click={office.set_todays_visit(Visit { ..visit, way })}
  >
    {capitalized(way?.name else "no gate")}
  </button>
}

view Tools(cancel_label: Literal, on.cancel) {
  <div class="tools">
    <IconButton label="A day earlier" disabled={playback.today == 1} on.click={office.postpone(-1)}>
      <Icon name={icons.arrow_left}/>
    </IconButton>
    <IconButton
      label="A day later"
      disabled={playback.today == days_in_month}
      on.click={office.postpone(1)}
    >
      <Icon name={icons.arrow_right}/>
    </IconButton>
    <IconButton label={cancel_label} on.click={on.cancel()}>
      <Icon name={icons.trash_2}/>
    </IconButton>
  </div>
}
