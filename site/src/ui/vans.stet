// Stages the vans on the map, and the fitter who comes in one.
import ../art/van { Van }
import ../art/workman { Fitter }
import ../office
import ../playback
import ../rules/clock
import ../rules/grid { Spot }
import ../rules/plan { Day, Lane, days_in_month }

// Today's van may still be leaving, or tomorrow's may be on its way.
pub view Vans() {
  for day in playback.today..=min(playback.today + 1, days_in_month) {
    if office.plan.delivery_on(day) is some(delivery) {
      <Van stop={stop_in(delivery.lane)} since_dawn={since_dawn(day)}/>
    } else if office.plan.visit_on(day) is some(visit) {
      <Van stop={stop_nearest(visit.at)} since_dawn={since_dawn(day) + workman.head_start}/>
    }
  }
}

pub view FitterAtWork() {
  live day = fitters_day()

  visit = office.plan.visit_on(@day) else return
  outcome = office.month.outcome_on(@day) else return

  <Fitter
    stop={stop_nearest(visit.at)}
    gap={visit.at}
    outcome={outcome}
    since_dawn={since_dawn(@day)}
    since_end={playback.time - F64(office.month.end_of_visit(@day))}
  />
}

// There's one fitter, so he leaves today's gap when he sets out for tomorrow's.
fn fitters_day() -> Day {
  next = Day.of(playback.today + 1) else return playback.today
  has_set_out = office.plan.visit_on(next) is not none and since_dawn(next) > -workman.head_start
  if has_set_out { next } else { playback.today }
}

fn since_dawn(day: Day) -> F64 { playback.time - F64(clock.dawn_of(day)) }

fn stop_in(lane: Lane) -> Spot {
  Spot { x: office.job.garden.entrance(lane).x, y: if lane == :back { 0 } else { grid.rows - 1 } }
}

fn stop_nearest(gap: Spot) -> Spot {
  (front, back) = (stop_in(:front), stop_in(:back))
  if gap.squared_distance(back) < gap.squared_distance(front) { back } else { front }
}
