// The itemized bill for a month.
import ./cards { Crop }
import ./month { Month }
import ./parties { Hire }
import ./plan { Day, Plan, days_in_month }

pub const van_fee = 10
pub const gate_fee = 5

// This covers the fitter's van.
pub const visit_fee = 10

// On a line of rent, the quantity is in days, and the rate is for each of its animals.
pub type Item = rent(ids: List<Size>) | visit(Day) | vans | gates | damage(Crop)
pub data Line { item: Item, quantity: Int, rate: Int }

pub fn Line.amount(self) -> Int {
  // The bill shows this, and its total goes by the same sum.
  claim result == worth(self)

  if @item is :rent(ids) { @quantity * @rate * ids.size } else { @quantity * @rate }
}

pub data Bill { rents: List<Line>, visits: List<Line>, extras: List<Line> }

pub fn Bill.new(month: Month, plan: Plan) -> Bill {
  // Each animal is charged once, at its card's rate, for exactly the days that it spent inside.
  claim names_each_once(month, result.rents)
  claim every line in result.rents { is_fair_rent(month, line) }

  // Two animals share a line just if they came in one load and were inside on the same days.
  claim every line in result.rents { is_one_load(month, line) }

  // Names go by their ids, which are in order of arrival, and so do lines, by their first names.
  claim are_in_order(result.rents)

  // Nobody stays for free or for longer than the month, and no rent or visit hides among the
  // extras.
  claim every line in result.rents { 1 <= line.quantity <= days_in_month }
  claim every line in result.extras {
    line.item is not :rent(_) | :visit(_) and line.quantity * line.rate > 0
  }

  // Each visit has a line of its own, wasted or not.
  claim every day: Day {
    is_charged(result.visits, :visit(day), 1, due_to_fitter(month, plan, day))
  }

  claim every line in result.visits { line.item is :visit(_) and line.quantity * line.rate > 0 }

  // Every delivery, starting gate and bitten plant is charged once at its price, and nothing else
  // is.
  claim is_charged(result.extras, :vans, trips(plan), van_fee)
  claim is_charged(result.extras, :gates, plan.gates.size, gate_fee)
  claim every crop: Crop {
    is_charged(result.extras, :damage(crop), bitten(month, crop), crop.price)
  }

  claim result.sum_of_lines() == amount_due(month, plan)
  claim result.has_damage() == (bitten(month, :rose) + bitten(month, :lettuce) > 0)

  Bill {
    rents: rent_lines(month),
    visits: visit_lines(month, plan),
    extras: extra_lines(month, plan),
  }
}

pub fn Bill.lines(self) -> List<Line> { @rents + @visits + @extras }

pub fn Bill.total(self) -> Int {
  claim result == @sum_of_lines()

  @lines().sum(line => line.amount())
}

pub fn Bill.has_damage(self) -> Bool { @extras.any(line => line.item is :damage(_)) }

pub spec fn Bill.sum_of_lines(self) -> Int { cost(@rents) + cost(@visits) + cost(@extras) }

spec fn cost(lines: [Line]) -> Int { lines.sum(worth) }

spec fn worth(line: Line) -> Int {
  each_owes = line.quantity * line.rate
  if line.item is :rent(ids) { each_owes * ids.size } else { each_owes }
}

spec fn named_on(line: Line) -> [Size] {
  if line.item is :rent(ids) { ids } else { [] }
}

spec fn names_each_once(month: Month, lines: [Line]) -> Bool {
  every id in 0..month.last_scene().animals.size {
    lines.sum(line => named_on(line).count(named => named == id)) == 1
  }
}

spec fn is_fair_rent(month: Month, line: Line) -> Bool {
  guests = month.last_scene().animals
  named_on(line).size > 0 and every id in named_on(line) {
    id < guests.size
      and line.quantity == days_inside(month, id)
      and line.rate == guests[id].species.rent
  }
}

spec fn is_one_load(month: Month, line: Line) -> Bool {
  every id in named_on(line) {
    every other in 0..month.last_scene().animals.size {
      named_on(line).has(other) == are_fellows(month, id, other)
    }
  }
}

// There's one van a day, so two that came by van and have the same days came in the same one.
spec fn are_fellows(month: Month, id: Int, other: Int) -> Bool {
  guests = month.last_scene().animals
  guests[id].species == guests[other].species
    and (id < month.resident_count) == (other < month.resident_count)
    and every day: Day { month.was_inside(id, day) == month.was_inside(other, day) }
}

spec fn are_in_order(lines: [Line]) -> Bool {
  every at, line in lines {
    ids = named_on(line)
    (at == 0 or named_on(lines[at - 1])[0] < ids[0])
      and every i in 1..ids.size { ids[i - 1] < ids[i] }
  }
}

// The item has one line, or none if it comes to nothing.
spec fn is_charged(lines: [Line], item: Item, quantity: Int, rate: Int) -> Bool {
  lines.count(line => line.item == item) == Int(quantity * rate > 0) and every line in lines {
    if line.item == item { line.quantity == quantity and line.rate == rate }
  }
}

// What the month costs, going by the terms and without looking at the bill.
pub spec fn amount_due(month: Month, plan: Plan) -> Int {
  rent_due(month) + visits_due(month, plan, days_in_month) + extras_due(month, plan)
}

spec fn extras_due(month: Month, plan: Plan) -> Int {
  trips(plan) * van_fee
    + plan.gates.size * gate_fee
    + bitten(month, :rose) * Crop.rose.price
    + bitten(month, :lettuce) * Crop.lettuce.price
}

spec fn rent_due(month: Month) -> Int {
  guests = month.last_scene().animals
  range_list(0, guests.size).sum(id => days_inside(month, id) * guests[id].species.rent)
}

spec fn visits_due(month: Month, plan: Plan, last_day: Int) -> Int {
  require 0 <= last_day <= days_in_month

  if last_day == 0 { return 0 }
  visits_due(month, plan, last_day - 1) + due_to_fitter(month, plan, last_day)
}

spec fn due_to_fitter(month: Month, plan: Plan, day: Day) -> Int {
  if plan.visit_on(day) is none { return 0 }
  visit_fee + Int(month.outcome_on(day) == some(:hung)) * gate_fee
}

spec fn trips(plan: Plan) -> Int {
  range_list(1, days_in_month + 1).count(day => plan.delivery_on(day) is not none)
}

pub spec fn bitten(month: Month, crop: Crop) -> Int {
  month.last_scene().plants.count(plant => plant.crop == crop and plant.bites_left < crop.bites)
}

spec fn days_inside(month: Month, id: Int) -> Int {
  range_list(1, days_in_month + 1).count(day => month.was_inside(id, day))
}

fn hire_of(month: Month, id: Size) -> Hire {
  require id < month.last_scene().animals.size
  claim describes(result, month, id)

  (first, last) = month.stay(id)
  proof days_add_up(month, id, first, last, days_in_month)
  species = month.last_scene().animals[id].species
  Hire { is_resident: id < month.resident_count, species, first, last }
}

spec fn describes(hire: Hire, month: Month, id: Int) -> Bool {
  hire.is_resident == (id < month.resident_count)
    and hire.species == month.last_scene().animals[id].species
    and hire.first <= hire.last
    and hire.days() == days_inside(month, id)
    and every day: Day {
      (hire.first <= day <= hire.last) == month.was_inside(id, day)
    }
}

fn rent_lines(month: Month) -> List<Line> {
  claim names_each_once(month, result)
  claim every line in result { is_fair_rent(month, line) }
  claim every line in result { is_one_load(month, line) }
  claim every line in result { 1 <= line.quantity <= days_in_month }
  claim are_in_order(result)
  claim cost(result) == rent_due(month)

  hires = List.filled_by(month.last_scene().animals.size, id => hire_of(month, id))
  prove every id, hire in hires { describes(hire, month, id) }
  prove every id in 0..hires.size {
    every other in 0..hires.size { (hires[id] == hires[other]) == are_fellows(month, id, other) }
  } by {
    fellows_match(month, id, other, hires[id], hires[other])
  }

  gathered = parties.gather(hires)
  lines = gathered.map(party => Line {
    item: :rent(party.ids),
    quantity: party.hire.days(),
    rate: party.hire.species.rent,
  })

  prove lines.size == gathered.size
    and every i, party in gathered { identical(named_on(lines[i]), party.ids) }
  prove cost(lines) == hires.sum(parties.owed)
  lines
}

// Two unbroken stays have the same days just if they have the same ends.
proof fn fellows_match(month: Month, id: Int, other: Int, a: Hire, b: Hire) {
  require 0 <= id < month.last_scene().animals.size and describes(a, month, id)
  require 0 <= other < month.last_scene().animals.size and describes(b, month, other)
  claim (a == b) == are_fellows(month, id, other)

  prove month.was_inside(id, a.first) and month.was_inside(id, a.last)
  prove month.was_inside(other, b.first) and month.was_inside(other, b.last)
}

// Counts an unbroken stay a day at a time, up to `day`.
proof fn days_add_up(month: Month, id: Int, first: Day, last: Day, day: Int) {
  require first <= last and 0 <= day <= days_in_month
  require every d: Day { (first <= d <= last) == month.was_inside(id, d) }
  claim range_list(1, day + 1).count(d => month.was_inside(id, d))
    == max(0, min(day, last) - first + 1)

  if day > 0 { days_add_up(month, id, first, last, day - 1) }
}

fn visit_lines(month: Month, plan: Plan) -> List<Line> {
  claim every day: Day {
    is_charged(result, :visit(day), 1, due_to_fitter(month, plan, day))
  }

  claim every line in result { line.item is :visit(_) and line.quantity * line.rate > 0 }
  claim cost(result) == visits_due(month, plan, days_in_month)

  var lines = List<Line>()
  for day in 1..=days_in_month {
    invariant every line in lines {
      line.item is :visit(past)
        and past < day
        and line.quantity == 1
        and line.rate == due_to_fitter(month, plan, past)
        and line.rate > 0
    }

    invariant every past: Day {
      lines.count(line => line.item == :visit(past))
        == Int(past < day and plan.visit_on(past) is not none)
    }

    invariant cost(lines) == visits_due(month, plan, day - 1)

    if plan.visit_on(day) is none { continue }
    rate = if month.outcome_on(day) == some(:hung) { visit_fee + gate_fee } else { visit_fee }
    lines.push(Line { item: :visit(day), quantity: 1, rate })
  }

  lines
}

fn extra_lines(month: Month, plan: Plan) -> List<Line> {
  claim every line in result {
    line.item is not :rent(_) | :visit(_) and line.quantity * line.rate > 0
  }

  claim cost(result) == extras_due(month, plan)
  claim is_charged(result, :vans, trips(plan), van_fee)
  claim is_charged(result, :gates, plan.gates.size, gate_fee)
  claim every crop: Crop {
    is_charged(result, :damage(crop), bitten(month, crop), crop.price)
  }

  var lines = List<Line>()
  prove plan.van_count() == trips(plan)
  charge(edit lines, Line { item: :vans, quantity: plan.van_count(), rate: van_fee })
  charge(edit lines, Line { item: :gates, quantity: plan.gates.size, rate: gate_fee })
  spec before_damage = trips(plan) * van_fee + plan.gates.size * gate_fee
  for done, crop in Crop.all {
    invariant cost(lines)
      == before_damage + Crop.all[..done].sum(it => bitten(month, it) * it.price)

    invariant is_charged(lines, :vans, trips(plan), van_fee)
    invariant is_charged(lines, :gates, plan.gates.size, gate_fee)
    invariant every line in lines {
      line.item is not :rent(_) | :visit(_) and line.quantity * line.rate > 0
    }

    invariant every kind: Crop {
      is_charged(
        lines,
        :damage(kind),
        if Int(kind) < done { bitten(month, kind) } else { 0 },
        kind.price,
      )
    }

    quantity = month.last_scene().plants.count(plant => plant.crop == crop and plant.is_bitten())
    prove quantity == bitten(month, crop)
    charge(edit lines, Line { item: :damage(crop), quantity, rate: crop.price })
  }

  lines
}

fn charge(edit lines: List<Line>, line: Line) {
  require line.item is not :rent(_)
  claim cost(lines) == cost(old lines) + max(line.quantity * line.rate, 0)

  if line.amount() > 0 { lines.push(line) }
}
