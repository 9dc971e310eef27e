// The proof that bill.stet's working comes to what dues.stet says is owed.
import ./bill { Line }
import ./dues { are_fellows, days_inside, due_to_fitter }
import ./month { Month }
import ./parties { Hire }
import ./plan { Day, Plan, days_in_month }

// A hire has just a first and a last day, while what is owed goes by every day.
pub spec fn describes(hire: Hire, month: Month, id: Int) -> Bool {
  hire.is_resident == (id < month.resident_count)
    and hire.species == month.last_scene().animals[id].species
    and hire.first <= hire.last
    and hire.days() == days_inside(month, id)
    and every day: Day {
      (hire.first <= day <= hire.last) == month.was_inside(id, day)
    }
}

pub proof fn same_hires_are_fellows(month: Month, hires: [Hire]) {
  require hires.size == month.last_scene().animals.size
  require every id, hire in hires { describes(hire, month, id) }
  claim every id in 0..hires.size {
    every other in 0..hires.size { (hires[id] == hires[other]) == are_fellows(month, id, other) }
  }

  prove every id in 0..hires.size {
    every other in 0..hires.size { (hires[id] == hires[other]) == are_fellows(month, id, other) }
  } by {
    fellows_match(month, id, other, hires[id], hires[other])
  }
}

// Two unbroken stays have the same days just if they have the same ends.
proof fn fellows_match(month: Month, id: Int, other: Int, a: Hire, b: Hire) {
  require 0 <= id < month.last_scene().animals.size and describes(a, month, id)
  require 0 <= other < month.last_scene().animals.size and describes(b, month, other)
  claim (a == b) == are_fellows(month, id, other)

  prove month.was_inside(id, a.first) and month.was_inside(id, a.last)
  prove month.was_inside(other, b.first) and month.was_inside(other, b.last)
}

// Counts an unbroken stay a day at a time, up to `day`.
pub proof fn days_add_up(month: Month, id: Int, first: Day, last: Day, day: Int) {
  require first <= last and 0 <= day <= days_in_month
  require every d: Day { (first <= d <= last) == month.was_inside(id, d) }
  claim range_list(1, day + 1).count(d => month.was_inside(id, d))
    == max(0, min(day, last) - first + 1)

  if day > 0 { days_add_up(month, id, first, last, day - 1) }
}

// The lines are those of the visits that come before `day`, with one for each.
pub spec fn has_visits_before(lines: [Line], month: Month, plan: Plan, day: Int) -> Bool {
  (every line in lines {
    line.item is :visit(past)
      and past < day
      and line.quantity == 1
      and line.rate == due_to_fitter(month, plan, past)
      and line.rate > 0
  })
    and every past: Day {
      lines.count(line => line.item == :visit(past))
        == Int(past < day and plan.visit_on(past) is not none)
    }
}
