// The moment of the month that the page is showing. It's also the day that bookings are made for.
import ./office
import ./rules/clock { Tick, last_tick }
import ./rules/plan { Day }

// In ticks. The fraction is only for drawing animals between two squares.
pub var time = 0.0
pub var is_playing = false
pub var is_fast = false
pub var is_bill_open = false

pub live tick: Tick = @time.floor().to_int_clamped(0, last_tick)
pub live today = clock.day_of(@tick)

pub fn go_to(moment: Tick) {
  @is_playing = false
  @is_bill_open = false
  @time = F64(moment)
}

pub fn go_to_day(day: Day) { go_to(clock.dawn_of(day)) }

pub fn play_or_pause() {
  if @tick == last_tick { @time = 0.0 }
  @is_playing = not @is_playing
}

pub fn pause() { @is_playing = false }

pub fn toggle_speed() { @is_fast = not @is_fast }

pub fn finish() {
  go_to(last_tick)
  @is_bill_open = true
  office.award_rosettes()
}

pub fn close_bill() { @is_bill_open = false }

task play {
  run while @is_playing

  var last_frame = await Window.next_frame()
  while @tick < last_tick {
    now = await Window.next_frame()

    // A hidden tab gets no frames, so a long wait counts as a short one.
    seconds = min(now - last_frame, 100.0) / 1000.0
    last_frame = now
    @time += seconds * ticks_per_second() * (if @is_fast { 3.0 } else { 1.0 })
  }

  finish()
}

// The month lingers over the fitter and over a chase, and hurries when nobody is doing anything.
fn ticks_per_second() -> F64 {
  if is_fitter_busy() { return 1.5 }
  guests = office.now.animals.filter(animal => animal.is_present())
  if guests.any(
    it => it.arrived == @tick or (it.choice.motive is :flee(_) and it.choice.act != :stay)
  ) {
    return 3.5
  }

  if guests.any(it => it.choice.act != :stay) { 6.0 } else { 14.0 }
}

// He's on his way in from the van, or is just finishing.
fn is_fitter_busy() -> Bool {
  next_tick = min(@tick + 1, last_tick)
  next_day = clock.day_of(next_tick)
  (office.plan.visit_on(next_day) is not none and next_tick == clock.dawn_of(next_day))
    or (office.plan.visit_on(@today) is not none and @tick == office.month.end_of_visit(@today))
}
