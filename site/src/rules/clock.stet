// The month's time. In each tick, every animal takes one step or one bite.
import ./plan { Day }

pub const ticks_per_day = 6
pub const last_tick = plan.days_in_month * ticks_per_day - 1

pub type Tick = Int where 0 <= it <= last_tick

pub fn day_of(tick: Tick) -> Day {
  // Both the rent and its claim go by this, so it has a claim of its own.
  claim (result - 1) * ticks_per_day <= tick < result * ticks_per_day

  tick / ticks_per_day + 1
}

pub fn dawn_of(day: Day) -> Tick { (day - 1) * ticks_per_day }

// Animals act between one scene and the next, and no day is short of a turn.
claim every day: Day {
  range_list(0, last_tick).count(tick => day_of(tick) == day) == ticks_per_day
}
