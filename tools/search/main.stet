// Checks that a garden needs the fitter. Run it again after any change to its map or its budget.
import json
import /site/src/rules/order_book { jobs }
import ./search

fn main() -> u8 {
  [id, vans] = Env.args() else return usage()
  job = jobs.first_where(it => it.id == id) else return usage()
  most_vans = vans.to_int() else return usage()
  found = search.without_visits(job, most_vans)
  Console.print("Played {found.days_played.with_commas()} days at {job.title}.")
  winner = found.winner else {
    Console.print("No plan of up to {most_vans} deliveries wins three rosettes without a visit.")
    return 0
  }

  Console.print("This wins without a visit: {json.encode(winner)}")
  1
}

fn usage() -> u8 {
  Log.line("usage: search GARDEN-ID MOST-DELIVERIES")
  2
}
