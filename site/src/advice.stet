// Finds the first thing that's wrong with a month, and what might be done about it.
import ./names { full_name }
import ./rules/access
import ./rules/bill { Bill }
import ./rules/blame
import ./rules/cards { Species }
import ./rules/clock { day_of }
import ./rules/garden { Garden }
import ./rules/job { Job }
import ./rules/month { Month }
import ./rules/order_book { jobs }
import ./rules/plan { Day, days_in_month }
import ./rules/scene { Scene }
import ./words { date, pounds }

// The advice is held back until the month reaches `day`, so that it spoils no surprises.
// `is_day_to_book` says that it's also a good day for the next delivery.
pub data Advice { day: Day, text: Text, is_day_to_book: Bool = false }

const more_goats = "Book more goats or book them sooner, and see that no gate shuts them out."

const most_brambles = jobs.map(job => job.garden.plants.count(it => it.crop == :bramble)).max()
  else panic("there's a job")

// Head office keeps room for this much, so that nothing moves as the advice changes. It's the
// wordiest message, for the most overgrown garden. advice.tests measures every message against it,
// so add any new one there, and if that's longer, put it here.
pub const longest_advice = "{brambles_left(most_brambles)} {more_goats}"

pub fn advise(job: Job, month: Month, bill: Bill) -> Advice {
  // Where a gate is at fault, that's what is said, on the last day and with no day to go to.
  spec ending = month.last_scene()
  spec brambles = ending.standing(:bramble)
  claim if blame.are_goats_shut_out(job.garden, month) {
    result == Advice {
      day: 30,
      text: "That leaves {brambles.with_noun("bramble", "brambles")}. A gate shuts the goats out.",
    }
  }

  claim if brambles == 0
      and first_lingering(ending) is some(id)
      and blame.is_shut_in(job.garden, month, ending.animals[id]) {
    result == Advice {
      day: 30,
      text: "A gate has {full_name(ending, id)} shut in. Change it, or book the fitter.",
    }
  }

  if month.last_scene().standing(:bramble) > 0 { return on_brambles(job.garden, month) }
  if first_lingering(month.last_scene()) is some(id) { return on_guest(job.garden, month, id) }
  if first_day(month, has_damage) is some(day) {
    return Advice {
      day,
      text: "Somebody got into the beds on {date(day)}. A gate or better timing would stop that.",
    }
  }

  excess = bill.total() - job.budget
  day = day_of(month.last_scene().animals.filter_map(animal => animal.left).max() else 0)
  if excess > 0 {
    return Advice {
      day,
      text: "All gone, but {pounds(excess)} over budget. Is anyone being paid to stand about?",
    }
  }

  Advice { day, text: "No brambles, no animals and no complaints. Send the bill." }
}

// The day on which it became so.
fn first_day(month: Month, is_so: fn(Scene) -> Bool) -> Day? {
  clock.day_leading_to((try month.scenes.first_where(is_so)).tick)
}

fn has_damage(scene: Scene) -> Bool {
  scene.plants.any(plant => plant.crop.price > 0 and plant.is_bitten())
}

fn brambles_left(count: Int) -> Text { "That leaves {count.with_noun("bramble", "brambles")}." }

fn on_brambles(garden: Garden, month: Month) -> Advice {
  end = month.last_scene()
  left = brambles_left(end.standing(:bramble))
  if access.are_goats_shut_out(garden, month) {
    return Advice { day: days_in_month, text: "{left} A gate shuts the goats out." }
  }

  if end.present(:goat) + end.gone(:goat) == 0 {
    return Advice {
      day: 1,
      is_day_to_book: true,
      text: "Only goats eat brambles. Book two or three from their card, and press Play.",
    }
  }

  remedy = if end.present(:goat) > 0 { more_goats } else { "The goats were chased off too soon." }
  Advice { day: days_in_month, text: "{left} {remedy}" }
}

// Of the guests that are left, one of the earliest species in the chain.
fn first_lingering(end: Scene) -> Size? {
  species = try Species.all.first_where(it => end.present(it) > 0)
  end.animals.find_where(animal => animal.species == species and animal.is_present())
}

table cure_for(species: Species) -> Species {
  :goat             => :bossy_goat
  :bossy_goat       => :goose
  :goose or :postie => :dog
  :dog              => :postie
}

claim every species: Species {
  cards.flees(species, cure_for(species))
    or (species.follows_quarry_out() and cards.chases(species, cure_for(species)))
}

fn on_guest(garden: Garden, month: Month, id: Size) -> Advice {
  end = month.last_scene()
  guest = end.animals[id]
  (name, cure) = (full_name(end, id), cure_for(guest.species))
  if access.is_shut_in(garden, month, guest) {
    return Advice {
      day: days_in_month,
      text: "A gate has {name} shut in. Change it, or book the fitter.",
    }
  }

  if end.animals.any(other => other.species == cure and other.arrived > guest.arrived) {
    return Advice {
      day: days_in_month,
      text: "The {cure.noun} didn’t shift {name}. Try another day or the other lane.",
    }
  }

  last_useful_day = if guest.species == :goat {
    cleared = first_day(month, scene => scene.standing(:bramble) == 0)
      else panic("guests come second to brambles")
    max(cleared, day_of(guest.arrived))
  } else {
    day_of(guest.arrived)
  }

  day = Day.of(last_useful_day + 1) else return Advice {
    day: days_in_month,
    text: "There’s no time left to remove {name}. Start sooner.",
  }

  Advice {
    day,
    is_day_to_book: true,
    text: "{name} has no plans to leave. A {cure.noun} would see to that.",
  }
}
