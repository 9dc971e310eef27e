// The details of the chosen day's delivery.
import icons { Icon }
import ../office
import ../playback
import ../rules/bill { van_fee }
import ../rules/plan { Delivery, Lane, days_in_month, van_capacity }
import ../words { capitalized, date, pounds }
import ./icon_button { IconButton }

pub view Docket() {
  <div class="docket" tabindex="-1">
    if office.bookings.delivery_on(playback.today) is some(van) {
      <p><b>"{date(playback.today)}:"</b>" {van.species.counted(van.count)}"</p>
      <Choices van={van}/>
      <div class="tools"><Tools/></div>
    } else {
      <p><b>"{date(playback.today)}:"</b>" no delivery. The van costs {pounds(van_fee)} a trip."</p>
    }
  </div>
}

view Choices(van: Delivery) {
  <div class="segmented" role="group" aria-label="How many">
    for count in 1..=van_capacity {
      <button
        class="small"
        aria-label={van.species.counted(count)}
        aria-pressed={count == van.count}
        on.click={office.set_todays_delivery(Delivery { ..van, count })}
      >
        {count}
      </button>
    }
  </div>
  <div class="segmented" role="group" aria-label="Which lane">
    for lane in Lane.all {
      <button
        class="small"
        aria-label="{capitalized(lane.name)} lane"
        aria-pressed={lane == van.lane}
        on.click={office.set_todays_delivery(Delivery { ..van, lane })}
      >
        {capitalized(lane.name)}
      </button>
    }
  </div>
}

view Tools() {
  <IconButton label="A day earlier" disabled={playback.today == 1} on.click={office.postpone(-1)}>
    <Icon name={icons.arrow_left}/>
  </IconButton>
  <IconButton
    label="A day later"
    disabled={playback.today == days_in_month}
    on.click={office.postpone(1)}
  >
    <Icon name={icons.arrow_right}/>
  </IconButton>
  <IconButton label="Cancel delivery" on.click={office.set_todays_delivery(none)}>
    <Icon name={icons.trash_2}/>
  </IconButton>
}
