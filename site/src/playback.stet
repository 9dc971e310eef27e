// The moment of the month that the page is showing. It's also the day that bookings are made for.
import ./rules/clock { Tick }
import ./rules/plan { Day }

pub var tick: Tick = 0
pub live today = clock.day_of(@tick)

pub fn go_to_day(day: Day) { @tick = clock.dawn_of(day) }
