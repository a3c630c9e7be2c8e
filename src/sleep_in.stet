// Moves a plan's wait at the last dock to a place where the truck is already parked.
import ./daily { Time }
import ./itinerary { Itinerary, Visit }
import ./trip { Trip }

// The position on the route of the stay that may grow.
fn place_to_sleep(trip: Trip, visits: [Visit]) -> Size? {
  last_rest = visits.find_last_where(visit => visit.resting >= trip.limits.rest_length)
  if last_rest is none and trip.duty.shift > 0 { return none }
  at = last_rest else 0
  if trip.route[at..trip.route.size - 1].any(place => place.site is :dock(_)) { none } else { at }
}

// Each stop after position `at` would find room in its lot, if it were `extra` minutes later.
fn finds_room(trip: Trip, visits: [Visit], at: Size, extra: Time) -> Bool {
  for ahead in at + 1..visits.size {
    visit = visits[ahead]
    if visit.resting > 0 and trip.route[ahead].site is :lot(full) {
      if daily.covers(full, visit.arrives() + extra) { return false }
    }
  }

  true
}

// The plan with as much of its last wait as possible slept through, arriving by any `deadline`.
pub fn later_plan(trip: Trip, take plan: Itinerary, deadline: Time?) -> Itinerary {
  at = place_to_sleep(trip, plan.visits) else return plan
  opens = plan.visits[plan.visits.size - 1].starts_work()
  latest = min(opens, deadline else opens)

  // A lot that's full after a short delay may have cleared after a longer one.
  for extra in reverse 1..=latest - plan.arrival() {
    if not finds_room(trip, plan.visits, at, extra) { continue }

    // This fits in a Stay if the plan arrives first, or a stay that's a week shorter would beat it.
    var rests = plan.visits.map(visit => visit.resting)
    rests[at] += extra
    later = Itinerary.follow(trip, rests)
    if later.first_fault(trip) is not none { panic("sleeping in made the itinerary invalid") }
    return later
  }

  plan
}
