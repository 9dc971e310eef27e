import ./garden { Garden }
import ./grid { Spot }
import ./month { Month }
import ./order_book { allotment, hall, privet, vicarage }
import ./plan { Day, Delivery }
import ./samples { blocked_visit, delayed_visit, five_visits, gated_jobs }
import ./shorthand { gate, van, visit }

fn outcomes(month: Month) -> List<Outcome> {
  List.filled_by(30, i => month.outcome_on(i + 1)).filter_map(outcome => outcome)
}

// Whether the gap has an animal in it, as each of the day's turns starts.
fn traffic(month: Month, day: Day, gap: Spot) -> List<Bool> {
  month.scenes[(day - 1) * 6..day * 6].map(scene => scene.animals.any(it => it.at == gap))
}

test "the only gate has to come down before it can go up elsewhere" {
  month = Month(privet.garden, five_visits)
  expect outcomes(month) == [:over_limit, :taken_down, :hung, :turned, :already_so]
  expect month.fittings[clock.dawn_of(4)].gates == [gate(2, 6, :south)]
  expect month.fittings[clock.dawn_of(6)].gates.is_empty()
  expect month.fittings[clock.dawn_of(10)].gates == [gate(4, 3, :west)]

  var still_up = copy five_visits
  still_up.set_visit(5, none)
  expect outcomes(Month(privet.garden, still_up)) == List.filled(4, Outcome.over_limit)
}

test "he waits for the first turn that starts with the gap clear" {
  (month, dawn) = (Month(allotment.garden, delayed_visit), clock.dawn_of(9))
  expect traffic(month, 9, Spot { x: 10, y: 5 })[..3] == [true, true, false]
  expect month.fittings[dawn + 1].gates.is_empty()
  expect month.fittings[dawn + 2].gates == [gate(10, 5, :south)]
  expect outcomes(month) == [:hung] and month.end_of_visit(9) == dawn + 2
}

test "if the gap is never clear he doesn't come back, even as the month ends" {
  var plan = copy blocked_visit
  delay = each(0, 16)
  for day in [14, 6, 5] { plan.move_booking(day, day + delay) }
  month = Month(vicarage.garden, plan)
  expect traffic(month, 14 + delay, Spot { x: 10, y: 3 }) == [true; 6]
  expect outcomes(month) == [:blocked]
  expect month.fittings.all(fitting => fitting.gates == plan.gates)

  plan.set_visit(14 + delay, none)
  expect month.scenes == Month(vicarage.garden, plan).scenes
}

test "a visit that's wasted anyway isn't blamed on the goat in the gap" {
  expect outcomes(Month(Garden { ..vicarage.garden, gate_limit: 1 }, blocked_visit))
    == [:over_limit]
  var idle = copy blocked_visit
  idle.set_visit(14, Visit { at: Spot { x: 10, y: 3 }, way: none })
  expect outcomes(Month(Garden { ..vicarage.garden, gate_limit: 1 }, idle)) == [:already_so]
}

test "penned goats know nothing of a visit to come, and are out on its day" {
  dog = van(1, 1, :dog, lane: :back)
  penned = Month(hall.garden, Plan.of([dog], gates: [gate(4, 3, :west)]))
  freed =
    Month(hall.garden, Plan.of([dog], gates: [gate(4, 3, :west)], visits: [visit(5, 4, 3, :east)]))
  expect penned.last_scene().standing(:bramble) == 18 and freed.last_scene().standing(:bramble) == 0
  expect freed.scenes[..=clock.dawn_of(5)] == penned.scenes[..=clock.dawn_of(5)]

  first_bite = freed.scenes.first_where(
    scene => scene.plants.any(it => it.crop == :bramble and it.is_bitten())
  )
  expect first_bite.map(scene => clock.day_leading_to(scene.tick)) == 5
}

test "the gates match a day-by-day reading of the terms" (
  number: u8,
  vans: [(Day, Delivery); 3],
  calls: [(Day, u8, u8); 16],
) {
  set_time_limit(120s)
  job = gated_jobs[Int(number) % gated_jobs.size]
  gaps = job.garden.ground.spots_of(:gap)
  var plan = copy job.solution
  for (day, gap, choice) in calls {
    at = gaps[Int(gap) % gaps.size]
    (first, second) = job.ways_through(at)
    plan.set_visit(day, Visit { at, way: [first, second].get(choice % 3) })
  }

  for (day, delivery) in vans { plan.set_delivery(day, delivery) }
  expect_terms_kept(job.garden, plan)
}

test "so do those of a visit that's held up, which drawn plans seldom have" {
  expect_terms_kept(allotment.garden, delayed_visit)
  expect_terms_kept(vicarage.garden, blocked_visit)
}

fn expect_terms_kept(garden: Garden, plan: Plan) {
  month = Month(garden, plan)
  var up = Map.of(plan.gates, it => (it.at, it.way))
  for day in 1..=30 {
    var to_do = plan.visit_on(day)
    if to_do is some(asked) {
      if up.get(asked.at) == asked.way {
        expect month.outcome_on(day) == some(:already_so)
        to_do = none
      } else if not up.has(asked.at) and up.size + 1 > garden.gate_limit {
        expect month.outcome_on(day) == some(:over_limit)
        to_do = none
      }
    } else {
      expect month.outcome_on(day) is none
    }

    for turn in 0..6 {
      if to_do is some(asked) and not traffic(month, day, asked.at)[turn] {
        had_gate = up.swap_remove(asked.at) is not none
        if asked.way is some(way) { up[asked.at] = way }
        expect month.outcome_on(day) == some(
          if not had_gate { :hung } else if up.has(asked.at) { :turned } else { :taken_down }
        )
        to_do = none
      }

      hanging = month.fittings[(day - 1) * 6 + turn].gates
      expect hanging.size == up.size and Map.of(hanging, it => (it.at, it.way)) == up
    }

    if to_do is not none { expect month.outcome_on(day) == some(:blocked) }
  }
}
