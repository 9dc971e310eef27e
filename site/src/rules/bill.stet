// Works out a month's itemized bill. dues.stet says what is owed, and audit.stet has the proof that
// the two agree.
import ./audit { describes }
import ./cards { Crop }
import ./dues {
  amount_due, are_in_order, bitten, cost, due_to_fitter, extras_due, is_charged, is_extra,
  is_fair_rent, is_one_load, named_on, names_each_once, rent_due, sum_of_lines, trips, visits_due,
  worth,
}
import ./month { Month }
import ./parties { Hire }
import ./plan { Day, Plan, days_in_month }

pub const van_fee = 10
pub const gate_fee = 5

// This covers the fitter's van.
pub const visit_fee = 10

// On a line of rent, the quantity is in days, and the rate is for each of its animals.
pub type Item = rent(ids: List<Size>) | visit(Day) | vans | gates | damage(Crop)
pub data Line { item: Item, quantity: Int, rate: Int }

pub fn Line.amount(self) -> Int {
  // The bill shows this, and its total goes by the same sum.
  claim result == worth(self)

  if @item is :rent(ids) { @quantity * @rate * ids.size } else { @quantity * @rate }
}

pub data Bill { rents: List<Line>, visits: List<Line>, extras: List<Line> }

pub fn Bill.new(month: Month, plan: Plan) -> Bill {
  // Each animal is charged once, at its card's rate, for exactly the days that it spent inside.
  claim names_each_once(month, result.rents)
  claim every line in result.rents { is_fair_rent(month, line) }

  // Two animals share a line just if they came in one load and were inside on the same days.
  claim every line in result.rents { is_one_load(month, line) }

  // Names go by their ids, which are in order of arrival, and so do lines, by their first names.
  claim are_in_order(result.rents)

  // Nobody stays for free or for longer than the month, and no rent or visit hides among the
  // extras.
  claim every line in result.rents { 1 <= line.quantity <= days_in_month }
  claim every line in result.extras { is_extra(line) }

  // Each visit has a line of its own, wasted or not.
  claim every day: Day {
    is_charged(result.visits, :visit(day), 1, due_to_fitter(month, plan, day))
  }

  claim every line in result.visits { line.item is :visit(_) and line.quantity * line.rate > 0 }

  // Every delivery, starting gate and bitten plant is charged once at its price, and nothing else
  // is.
  claim is_charged(result.extras, :vans, trips(plan), van_fee)
  claim is_charged(result.extras, :gates, plan.gates.size, gate_fee)
  claim every crop: Crop {
    is_charged(result.extras, :damage(crop), bitten(month, crop), crop.price)
  }

  claim sum_of_lines(result) == amount_due(month, plan)
  claim result.has_damage() == (bitten(month, :rose) + bitten(month, :lettuce) > 0)

  Bill {
    rents: rent_lines(month),
    visits: visit_lines(month, plan),
    extras: extra_lines(month, plan),
  }
}

pub fn Bill.lines(self) -> List<Line> { @rents + @visits + @extras }

pub fn Bill.total(self) -> Int {
  claim result == sum_of_lines(self)

  @lines().sum(line => line.amount())
}

pub fn Bill.has_damage(self) -> Bool { @extras.any(line => line.item is :damage(_)) }

fn rent_lines(month: Month) -> List<Line> {
  claim names_each_once(month, result)
  claim every line in result { is_fair_rent(month, line) }
  claim every line in result { is_one_load(month, line) }
  claim every line in result { 1 <= line.quantity <= days_in_month }
  claim are_in_order(result)
  claim cost(result) == rent_due(month)

  hires = List.filled_by(month.last_scene().animals.size, id => hire_of(month, id))
  prove every id, hire in hires { describes(hire, month, id) }
  proof audit.same_hires_are_fellows(month, hires)

  gathered = parties.gather(hires)
  lines = gathered.map(party => Line {
    item: :rent(party.ids),
    quantity: party.hire.days(),
    rate: party.hire.species.rent,
  })

  prove lines.size == gathered.size
    and every i, party in gathered { identical(named_on(lines[i]), party.ids) }
  prove cost(lines) == hires.sum(parties.owed)
  lines
}

fn hire_of(month: Month, id: Size) -> Hire {
  require id < month.last_scene().animals.size
  claim describes(result, month, id)

  (first, last) = month.stay(id)
  proof audit.days_add_up(month, id, first, last, days_in_month)
  species = month.last_scene().animals[id].species
  Hire { is_resident: id < month.resident_count, species, first, last }
}

fn visit_lines(month: Month, plan: Plan) -> List<Line> {
  claim every day: Day {
    is_charged(result, :visit(day), 1, due_to_fitter(month, plan, day))
  }

  claim every line in result { line.item is :visit(_) and line.quantity * line.rate > 0 }
  claim cost(result) == visits_due(month, plan, days_in_month)

  var lines = List<Line>()
  for day in 1..=days_in_month {
    invariant cost(lines) == visits_due(month, plan, day - 1)
    invariant audit.has_visits_before(lines, month, plan, day)

    if plan.visit_on(day) is none { continue }
    rate = if month.outcome_on(day) == some(:hung) { visit_fee + gate_fee } else { visit_fee }
    lines.push(Line { item: :visit(day), quantity: 1, rate })
  }

  lines
}

fn extra_lines(month: Month, plan: Plan) -> List<Line> {
  claim every line in result { is_extra(line) }
  claim cost(result) == extras_due(month, plan)
  claim is_charged(result, :vans, trips(plan), van_fee)
  claim is_charged(result, :gates, plan.gates.size, gate_fee)
  claim every crop: Crop {
    is_charged(result, :damage(crop), bitten(month, crop), crop.price)
  }

  prove plan.van_count() == trips(plan)
  vans = Line { item: :vans, quantity: plan.van_count(), rate: van_fee }
  gates = Line { item: :gates, quantity: plan.gates.size, rate: gate_fee }
  damage = Crop.all.map(crop => damage_line(month, crop))
  charges = [vans, gates] + damage
  prove cost(charges) == extras_due(month, plan)

  // Brambles are free, and whatever else comes to nothing is left off too.
  charges.filter(line => line.amount() > 0)
}

fn damage_line(month: Month, crop: Crop) -> Line {
  claim result.item == :damage(crop)
    and result.quantity == bitten(month, crop)
    and result.rate == crop.price

  quantity = month.last_scene().plants.count(plant => plant.crop == crop and plant.is_bitten())
  Line { item: :damage(crop), quantity, rate: crop.price }
}
