// The month's time. In each tick, every animal takes one step or one bite.
import ./plan { Day }

pub const ticks_per_day = 6

// This is the end of the month, after the last day's last turn. Nobody acts in it.
pub const last_tick = plan.days_in_month * ticks_per_day

pub type Tick = Int where 0 <= it <= last_tick

pub fn day_of(tick: Tick) -> Day {
  // Both the rent and its claim go by this, so it has a claim of its own.
  claim if tick < last_tick {
    (result - 1) * ticks_per_day <= tick < result * ticks_per_day
  }

  claim if tick == last_tick { result == plan.days_in_month }

  min(tick / ticks_per_day + 1, plan.days_in_month)
}

// The day of the turn that led to this tick's scene. What's first seen at dawn was done yesterday.
pub fn day_leading_to(tick: Tick) -> Day { day_of(max(tick - 1, 0)) }

pub fn dawn_of(day: Day) -> Tick { (day - 1) * ticks_per_day }

pub fn last_turn_of(day: Day) -> Tick { day * ticks_per_day - 1 }

// Animals act between one scene and the next, and no day is short of a turn.
claim every day: Day {
  every tick in dawn_of(day)..dawn_of(day) + ticks_per_day {
    tick < last_tick and day_of(tick) == day
  }
}
