import /site/src/rules/bill { Bill }
import /site/src/rules/month { Month }
import /site/src/rules/order_book {
  acacia, allotment, barracks, dunbarkin, hall, privet, thrift, vicarage,
}

// The Tea Rooms takes too long for a test, so that's left to the program.
test "no plan of any length wins the Barracks or Thrift Cottage without a visit" {
  expect without_visits(each(barracks, thrift), 30).winner is none
}

test "every choice of gates within the limit is tried" {
  expect gate_choices(vicarage).size == 3 * 3 and gate_choices(privet).size == 1 + 4 * 2
}

test "a known winner is never given up, even with no van or pound to spare" {
  job = each(acacia, vicarage, allotment, privet, dunbarkin, hall)
  known = job.solution
  search = Search {
    job: Job { ..job, budget: Bill(Month(job.garden, known), known).total() },
    layout: Layout { ground: job.garden.ground, gates: known.gates },
    most_vans: known.van_count(),
  }

  expect not search.shuts_goats_out()

  var draft = search.first_draft(), found = Finding {}
  for day in 1..=30 {
    // The search leaves out a day that changes nothing, so it may be ahead of the known calendar.
    (today, van) = (clock.day_of(draft.scene.tick), known.delivery_on(day))
    hopefuls = search.sequels(draft, edit found)
    draft = hopefuls.first_where(it => Plan.of(it.vans).delivery_on(today) == van) else continue
  }

  winner = found.winner else panic("the winner was given up")
  month = Month(job.garden, winner)
  expect search.job.verdict(month, Bill(month, winner)).rosettes() == 3
}
