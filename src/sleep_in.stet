// Moves a plan's wait at the last dock to a place where the truck is already parked.
part sleep_in_proof

import ./clock_proof { keeps_clock }
import ./itinerary { Itinerary, Visit }
import ./periods
import ./safety { arrives, is_valid, last_arrival, work_start }
import ./trip { Trip }
import ./units { Time }

// The position on the route of the stay that may grow.
fn place_to_sleep(trip: Trip, visits: [Visit]) -> Size? {
  proved require keeps_clock(trip, visits) and is_valid(trip, visits)
  claim if result is some(at) { may_sleep_at(trip, visits, at) }
  claim every at: Int {
    if may_sleep_at(trip, visits, at) { result is some(found) and found == at }
  }

  last_rest = visits.find_last_where(visit => visit.resting >= trip.limits.rest_length)
  if last_rest is none and trip.duty.shift > 0 { return none }
  at = last_rest else 0
  if trip.route[at..trip.route.size - 1].any(place => place.site is :dock(_)) { none } else { at }
}

// Each stop after position `at` would find room in its lot, if it were `extra` minutes later.
fn finds_room(trip: Trip, visits: [Visit], at: Size, extra: Time) -> Bool {
  proved require visits.size == trip.route.size
  claim result == has_room(trip, visits, at, extra)

  for ahead in at + 1..visits.size {
    visit = visits[ahead]
    if visit.resting > 0 and trip.route[ahead].site is :lot(full) {
      if periods.covers(full, visit.arrives() + extra) { return false }
    }
  }

  true
}

// The plan with as much of its last wait as possible slept through, arriving by any `deadline`.
pub fn later_plan(trip: Trip, take plan: Itinerary, deadline: Time?) -> Itinerary {
  proved require keeps_clock(trip, plan.visits) and is_valid(trip, plan.visits)
  proved require meets(plan.visits, deadline)
  claim is_latest(trip, (old plan).visits, result.visits, deadline)

  at = place_to_sleep(trip, plan.visits) else {
    prove every other: Itinerary {
      if is_sleeping_in(trip, plan.visits, other.visits, deadline) {
        last_arrival(other.visits) == last_arrival(plan.visits)
      }
    } by {
      same_until(trip, plan.visits, other.visits, plan.visits.size - 1)
    }

    return plan
  }

  opens = plan.visits[plan.visits.size - 1].starts_work()
  latest = min(opens, deadline else opens)

  prove every other: Itinerary {
    if is_sleeping_in(trip, plan.visits, other.visits, deadline) {
      last_arrival(other.visits) <= latest
        and has_room(trip, plan.visits, at, last_arrival(other.visits) - last_arrival(plan.visits))
    }
  } by {
    only_lots_matter(trip, plan.visits, other.visits, at)
  }

  // A lot that's full after a short delay may have cleared after a longer one.
  most = latest - plan.arrival()
  for extra in reverse 1..most + 1 {
    invariant every longer in extra..=most { not has_room(trip, plan.visits, at, longer) }

    if not finds_room(trip, plan.visits, at, extra) { continue }

    // This fits in a Stay if the plan arrives first, or a stay that's a week shorter would beat it.
    var stays = plan.visits.map(visit => visit.resting)
    stays[at] += extra
    later = Itinerary.follow(trip, stays)
    proof only_lots_matter(trip, plan.visits, later.visits, at)

    // The test below never fails. It stays because a driver's safety rests on this answer.
    prove is_valid(trip, later.visits)
    if later.first_fault(trip) is not none { panic("sleeping in made the itinerary invalid") }
    return later
  }

  plan
}
