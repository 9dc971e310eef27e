// The job in hand, the player's plan for it, and all that follows from the two.
import widgets/toasts
import ./playback
import ./rules/cards { Species }
import ./rules/month { Month }
import ./rules/order_book { jobs }
import ./rules/plan { Delivery, Plan, van_capacity }

pub live job = jobs[0]
pub var bookings = Plan()
pub live outcome = Month(@job.garden, @bookings)
pub live now = @outcome.scenes[playback.tick]

pub fn book(species: Species) {
  var revised = @bookings
  day = revised.book(species, playback.today) catch refusal {
    toasts.show(match refusal {
      :van_full => "The van only holds {species.counted(van_capacity)}. Try another day."
      :no_free_day => "The van is booked for the rest of the month. Try an earlier day."
    })

    return
  }

  revise(revised)
  playback.go_to_day(day)
}

pub fn set_todays_delivery(delivery: Delivery?) {
  var revised = @bookings
  revised.set_delivery(playback.today, delivery)
  revise(revised)
  playback.go_to_day(playback.today)
}

fn revise(take revised: Plan) { @bookings = revised }
