// The terms and lemmas in which the search is proved.
part of search

spec fn Candidate.truck(self) -> Truck { truck_at(@progress, @stop_count) }

// The truck as it left the place before.
spec fn Arrival.truck(self) -> Truck { truck_at(@visit.from, @stop_count) }

spec fn stay_at(last_stop: Frozen<Stop>?, place: Int) -> Int {
  stop = last_stop else return 0
  if stop.place < place { return 0 }
  if stop.place == place { stop.minutes } else { stay_at(stop.earlier, place) }
}

// How long these stops park at each of the first `count` places.
spec fn stays(last_stop: Frozen<Stop>?, count: Int) -> [Int] {
  range_list(0, count).map(place => stay_at(last_stop, place))
}

// These stops take a truck through the first `count` places without a fault, and leave it so.
spec fn leads_to(trip: Trip, count: Int, last_stop: Frozen<Stop>?, truck: Truck) -> Bool {
  (if last_stop is some(stop) { stop.place < count } else { true })
    and is_allowed(trip, stays(last_stop, count))
    and truck_after(trip, stays(last_stop, count)) == truck
}

spec fn Candidate.is_real(self, trip: Trip, count: Int) -> Bool {
  leads_to(trip, count, @last_stop, @truck())
}

spec fn Arrival.is_real(self, trip: Trip, at: Int) -> Bool {
  0 <= at < trip.route.size
    and leads_to(trip, at, @last_stop, @truck())
    and safety.serves(trip.route[at], @visit)
    and @visit.resting == 0
    and @truck().can_visit(trip.route[at], 0, trip.limits)
}

spec fn Frontier.is_real(self, trip: Trip, count: Int) -> Bool {
  every candidates in @by_minute {
    every candidate in candidates { candidate.is_real(trip, count) }
  }
}

spec fn Arrival.can_park(self, trip: Trip, at: Int) -> Bool {
  0 <= at < trip.route.size and @truck().can_visit(trip.route[at], 1, trip.limits)
}

spec fn Arrival.after_stay(self, trip: Trip, at: Int, stay: Int) -> Truck {
  require 0 <= at < trip.route.size

  @truck().served(trip.route[at]).parked(stay, trip.limits)
}

// A real arrival that passes, or parks where it may, is a real candidate.
proof fn leaving_is_real(
  trip: Trip,
  at: Int,
  arrival: Arrival,
  stay: Int,
  last_stop: Frozen<Stop>?,
) {
  require arrival.is_real(trip, at)
  require if stay == 0 {
    last_stop == arrival.last_stop
  } else {
    arrival.can_park(trip, at)
      and last_stop is some(stop)
      and stop.place == at
      and stop.minutes == stay
      and stop.earlier == arrival.last_stop
  }

  claim leads_to(trip, at + 1, last_stop, arrival.after_stay(trip, at, stay))

  prove stays(last_stop, at + 1)[..at] == stays(arrival.last_stop, at)
  prove stays(last_stop, at + 1)[at] == stay
}
