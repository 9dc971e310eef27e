// The job in hand, the player's plan for it, and all that follows from the two.
import storage
import extra/undo
import widgets/toasts
import ./playback
import ./rules/bill { Bill }
import ./rules/cards { Species }
import ./rules/grid { Spot }
import ./rules/job { Rosettes }
import ./rules/month { Month }
import ./rules/order_book { jobs }
import ./rules/plan { Day, Delivery, Plan, Visit, van_capacity }
import ./rules/saved_game { SavedGame, read_saved_game }

const no_free_day = "The van is booked for the rest of the month. Try an earlier day."

// A job's plan as this tab last left it, and the steps on either side of that.
data Draft { plan: Plan, steps: undo.History<Plan> }

var drafts = Map<Text, Draft>()
live game = storage.slot("goats", SavedGame(), from_text: read_saved_game)

pub live job_number = jobs.find_where(it => it.id == @game.value.open_job) else 0
pub live job = jobs[@job_number]
pub live plan = @game.value.plan_for(@job)
pub live month = Month(@job.garden, @plan)
pub live bill = Bill(@month, @plan)
pub live verdict = @job.verdict(@month, @bill)
pub live now = @month.scenes[playback.tick]
pub live gates_now = @month.fittings[playback.tick].gates
pub live has_visits = not @plan.booked_visits().is_empty()

// Undoing after another tab has changed the plan would erase that tab's work.
pub live history = match @drafts.get(@job.id) {
  some(draft) if draft.plan == @plan => draft.steps
  else => undo.History<Plan>.new()
}

pub fn rosettes_for(id: Str) -> Rosettes { @game.value.rosettes_for(id) }

pub fn award_rosettes() {
  (id, won) = (@job.id, @verdict.rosettes())
  if won > rosettes_for(id) { @game.change(it => it.award(id, won)) }
}

pub fn open_job(number: Size) {
  if number == @job_number { return }
  @game.change(it => it.open_job = jobs[number].id)
  playback.go_to_day(1)
}

pub fn book(species: Species) {
  var revised = @plan
  day = revised.book(species, playback.today) catch refusal {
    toasts.show(match refusal {
      :van_full => "The van only holds {species.counted(van_capacity)}. Try another day."
      :no_free_day => no_free_day
    })

    return
  }

  revise(revised)
  playback.go_to_day(day)
}

pub fn book_fitter() {
  day = @plan.first_free_day(playback.today) else {
    toasts.show(no_free_day)
    return
  }

  playback.go_to_day(day)
  set_todays_visit(@job.likely_visit(@gates_now))
}

pub fn set_todays_visit(visit: Visit?) {
  var revised = @plan
  revised.set_visit(playback.today, visit)
  revise(revised)
  playback.go_to_day(playback.today)
}

pub fn set_todays_delivery(delivery: Delivery?) {
  var revised = @plan
  revised.set_delivery(playback.today, delivery)
  revise(revised)
  playback.go_to_day(playback.today)
}

pub fn move_booking(from: Day, to: Day) {
  var revised = @plan
  revised.move_booking(from, to)
  revise(revised)
  playback.go_to_day(to)
}

// Moves today's booking by some days, unless that would take it out of the month.
pub fn postpone(days: Int) {
  if @plan.is_free(playback.today) { return }
  if Day.of(playback.today + days) is some(day) { move_booking(playback.today, day) }
}

// Changes the gate that a gap starts the month with, whichever day is being shown.
pub fn switch_gate(gap: Spot) {
  var revised = @plan
  revised.set_gate(gap, @job.next_gate(@plan, gap))
  if not @job.allows(revised) {
    allowance = @job.garden.gate_limit.with_noun("gate", "gates")

    // The map may be showing a day by which the fitter has made room.
    which = if @has_visits { "one of the starting gates" } else { "one" }
    toasts.show("This job allows {allowance}. Take {which} down first.")
    return
  }

  revise(revised)
}

pub fn start_over(take fresh: Plan) {
  revise(fresh)
  playback.go_to_day(1)
}

pub fn undo_change() {
  var earlier = @plan, steps = copy @history
  if steps.undo(edit earlier) { save(earlier, steps) }
}

pub fn redo_change() {
  var later = @plan, steps = copy @history
  if steps.redo(edit later) { save(later, steps) }
}

fn revise(take revised: Plan) {
  if revised == @plan { return }
  var steps = copy @history
  steps.record(@plan)
  save(revised, steps)
}

fn save(take revised: Plan, take steps: undo.History<Plan>) {
  id = @job.id
  @drafts[id] = Draft { plan: revised, steps }
  @game.change(it => it.set_plan(id, revised))
}
