// What a month's client owes, and what the bill's lines have to say. Only claims use this file. It
// counts the days on which each animal stood inside, and calls none of bill.stet's working.
import ./bill { Bill, Item, Line, gate_fee, van_fee, visit_fee }
import ./cards { Crop }
import ./month { Month }
import ./plan { Day, Plan, days_in_month }

// What the month costs, going by the terms and without looking at the bill.
pub spec fn amount_due(month: Month, plan: Plan) -> Int {
  rent_due(month) + visits_due(month, plan, days_in_month) + extras_due(month, plan)
}

pub spec fn extras_due(month: Month, plan: Plan) -> Int {
  trips(plan) * van_fee
    + plan.gates.size * gate_fee
    + bitten(month, :rose) * Crop.rose.price
    + bitten(month, :lettuce) * Crop.lettuce.price
}

pub spec fn rent_due(month: Month) -> Int {
  guests = month.last_scene().animals
  range_list(0, guests.size).sum(id => days_inside(month, id) * guests[id].species.rent)
}

pub spec fn visits_due(month: Month, plan: Plan, last_day: Int) -> Int {
  require 0 <= last_day <= days_in_month

  if last_day == 0 { return 0 }
  visits_due(month, plan, last_day - 1) + due_to_fitter(month, plan, last_day)
}

pub spec fn due_to_fitter(month: Month, plan: Plan, day: Day) -> Int {
  if plan.visit_on(day) is none { return 0 }
  visit_fee + Int(month.outcome_on(day) == some(:hung)) * gate_fee
}

pub spec fn trips(plan: Plan) -> Int {
  range_list(1, days_in_month + 1).count(day => plan.delivery_on(day) is not none)
}

pub spec fn bitten(month: Month, crop: Crop) -> Int {
  month.last_scene().plants.count(plant => plant.crop == crop and plant.bites_left < crop.bites)
}

pub spec fn days_inside(month: Month, id: Int) -> Int {
  range_list(1, days_in_month + 1).count(day => month.was_inside(id, day))
}

// What the bill's lines come to.
pub spec fn sum_of_lines(bill: Bill) -> Int {
  cost(bill.rents) + cost(bill.visits) + cost(bill.extras)
}

pub spec fn cost(lines: [Line]) -> Int { lines.sum(worth) }

pub spec fn worth(line: Line) -> Int {
  each_owes = line.quantity * line.rate
  if line.item is :rent(ids) { each_owes * ids.size } else { each_owes }
}

pub spec fn named_on(line: Line) -> [Size] {
  if line.item is :rent(ids) { ids } else { [] }
}

pub spec fn names_each_once(month: Month, lines: [Line]) -> Bool {
  every id in 0..month.last_scene().animals.size {
    lines.sum(line => named_on(line).count(named => named == id)) == 1
  }
}

pub spec fn is_fair_rent(month: Month, line: Line) -> Bool {
  guests = month.last_scene().animals
  named_on(line).size > 0 and every id in named_on(line) {
    id < guests.size
      and line.quantity == days_inside(month, id)
      and line.rate == guests[id].species.rent
  }
}

pub spec fn is_one_load(month: Month, line: Line) -> Bool {
  every id in named_on(line) {
    every other in 0..month.last_scene().animals.size {
      named_on(line).has(other) == are_fellows(month, id, other)
    }
  }
}

// There's one van a day, so two that came by van and have the same days came in the same one.
pub spec fn are_fellows(month: Month, id: Int, other: Int) -> Bool {
  guests = month.last_scene().animals
  guests[id].species == guests[other].species
    and (id < month.resident_count) == (other < month.resident_count)
    and every day: Day { month.was_inside(id, day) == month.was_inside(other, day) }
}

pub spec fn are_in_order(lines: [Line]) -> Bool {
  every at, line in lines {
    ids = named_on(line)
    (at == 0 or named_on(lines[at - 1])[0] < ids[0])
      and every i in 1..ids.size { ids[i - 1] < ids[i] }
  }
}

// A line for the vans, the starting gates or some damage, which comes to something.
pub spec fn is_extra(line: Line) -> Bool {
  line.item is not :rent(_) | :visit(_) and line.quantity * line.rate > 0
}

// The item has one line, or none if it comes to nothing.
pub spec fn is_charged(lines: [Line], item: Item, quantity: Int, rate: Int) -> Bool {
  lines.count(line => line.item == item) == Int(quantity * rate > 0) and every line in lines {
    if line.item == item { line.quantity == quantity and line.rate == rate }
  }
}
