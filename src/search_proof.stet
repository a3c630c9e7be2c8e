// The terms and lemmas in which the search is proved.
part of search

spec fn Candidate.truck(self) -> Truck { truck_at(@progress, @stop_count) }

// The truck as it left the place before.
spec fn Arrival.truck(self) -> Truck { truck_at(@visit.from, @stop_count) }

spec fn stay_at(last_stop: Frozen<Stop>?, place: Int) -> Int {
  stop = last_stop else return 0
  if stop.place < place { return 0 }
  if stop.place == place { stop.minutes } else { stay_at(stop.earlier, place) }
}

// How long these stops park at each of the first `count` places.
spec fn stay_list(last_stop: Frozen<Stop>?, count: Int) -> [Int] {
  range_list(0, count).map(place => stay_at(last_stop, place))
}

// These stops take a truck through the first `count` places without a fault, and leave it so.
spec fn leads_to(trip: Trip, count: Int, last_stop: Frozen<Stop>?, truck: Truck) -> Bool {
  (if last_stop is some(stop) { stop.place < count } else { true })
    and is_allowed(trip, stay_list(last_stop, count))
    and truck_after(trip, stay_list(last_stop, count)) == truck
}

spec fn Candidate.is_real(self, trip: Trip, count: Int) -> Bool {
  leads_to(trip, count, @last_stop, @truck())
}

spec fn Arrival.is_real(self, trip: Trip, at: Int) -> Bool {
  0 <= at < trip.route.size
    and leads_to(trip, at, @last_stop, @truck())
    and safety.serves(trip.route[at], @visit)
    and @visit.resting == 0
    and @truck().can_visit(trip.route[at], 0, trip.limits)
}

spec fn Frontier.is_real(self, trip: Trip, count: Int) -> Bool {
  @cycle == trip.cycle() and every candidates in @by_minute {
    every candidate in candidates { candidate.is_real(trip, count) }
  }
}

spec fn Arrival.can_park(self, trip: Trip, at: Int) -> Bool {
  0 <= at < trip.route.size and @truck().can_visit(trip.route[at], 1, trip.limits)
}

spec fn Arrival.after_stay(self, trip: Trip, at: Int, stay: Int) -> Truck {
  require 0 <= at < trip.route.size

  @truck().served(trip.route[at]).parked(stay, trip.limits)
}

// A real arrival that passes, or parks where it may, is a real candidate.
proof fn leaving_is_real(
  trip: Trip,
  at: Int,
  arrival: Arrival,
  stay: Int,
  last_stop: Frozen<Stop>?,
) {
  require arrival.is_real(trip, at)
  require if stay == 0 {
    last_stop == arrival.last_stop
  } else {
    arrival.can_park(trip, at)
      and last_stop is some(stop)
      and stop.place == at
      and stop.minutes == stay
      and stop.earlier == arrival.last_stop
  }

  claim leads_to(trip, at + 1, last_stop, arrival.after_stay(trip, at, stay))

  prove stay_list(last_stop, at + 1)[..at] == stay_list(arrival.last_stop, at)
}

// Some candidate beats this truck, so nothing is lost by leaving it out.
spec fn Frontier.covers(self, truck: Truck) -> Bool {
  any candidate in @by_minute[truck.minute(@cycle)] { candidate.truck().beats(truck, @cycle) }
}

spec fn Frontier.includes(self, other: Frontier) -> Bool {
  @cycle == other.cycle and every truck: Truck {
    if other.covers(truck) { @covers(truck) }
  }
}

// Whatever is covered would still be if it stayed a minute longer.
spec fn Frontier.allows_lingering(self) -> Bool {
  every truck: Truck {
    if @covers(truck) { @covers(truck.lingering(1)) }
  }
}

// It covers every stay by this arrival that's at least as long as `shortest`.
spec fn Frontier.covers_stays(self, arrival: Arrival, trip: Trip, at: Int, shortest: Int) -> Bool {
  0 <= at < trip.route.size and every stay: Stay {
    if stay >= shortest { @covers(arrival.after_stay(trip, at, stay)) }
  }
}

// The stays in shortest..end are all restarts, all rests, all breaks or all too short to be any.
spec fn are_alike(shortest: Int, end: Int, limits: Limits) -> Bool {
  0 < shortest <= end
    and not shortest < limits.break_length < end
    and not shortest < limits.rest_length < end
    and not shortest < limits.longest_stop() < end
}

proof fn longer_stays_are_covered(
  frontier: Frontier,
  truck: Truck,
  shortest: Int,
  end: Int,
  limits: Limits,
) {
  require frontier.allows_lingering(), frontier.covers(truck.parked(shortest, limits))
  require are_alike(shortest, end, limits)
  claim every stay in shortest..end { frontier.covers(truck.parked(stay, limits)) }
  decreases end - shortest

  if shortest + 1 < end {
    longer_stays_are_covered(frontier, truck, shortest + 1, end, limits)
  }
}

// If this candidate can get to the place, it's among the arrivals.
spec fn is_kept(candidate: Candidate, arrivals: [Arrival], trip: Trip, at: Int) -> Bool {
  0 <= at < trip.route.size
    and if candidate.truck().can_visit(trip.route[at], 0, trip.limits) {
      any arrival in arrivals { arrival.truck() == candidate.truck() }
    } else {
      true
    }
}

spec fn Frontier.is_kept_in(self, arrivals: [Arrival], trip: Trip, at: Int) -> Bool {
  every candidates in @by_minute {
    every candidate in candidates { is_kept(candidate, arrivals, trip, at) }
  }
}

// It covers passing the place, and every stay there if the truck may park.
spec fn Frontier.covers_moves(self, arrival: Arrival, trip: Trip, at: Int) -> Bool {
  0 <= at < trip.route.size
    and @covers(arrival.after_stay(trip, at, 0))
    and (not arrival.can_park(trip, at) or @covers_stays(arrival, trip, at, 1))
}

// It covers every allowed way through the first `count` places.
spec fn Frontier.is_complete(self, trip: Trip, count: Int) -> Bool {
  every other: List<Stay> {
    if other.size == count and is_allowed(trip, other) { @covers(truck_after(trip, other)) }
  }
}

// For every allowed way through place `at`, one of these arrivals there is as good.
spec fn are_complete(arrivals: [Arrival], trip: Trip, at: Int) -> Bool {
  at >= 0 and every other: List<Stay> {
    if other.size == at + 1 and is_allowed(trip, other) {
      any arrival in arrivals {
        arrival.truck().beats(truck_after(trip, other[..at]), trip.cycle())
      }
    }
  }
}

spec fn is_dead_end(trip: Trip, at: Int) -> Bool {
  every other: List<Stay> { other.size != at + 1 or not is_allowed(trip, other) }
}

proof fn arrivals_are_complete(frontier: Frontier, arrivals: [Arrival], trip: Trip, at: Int) {
  require 0 <= at < trip.route.size
  require frontier.cycle == trip.cycle()
  require frontier.is_complete(trip, at), frontier.is_kept_in(arrivals, trip, at)
  claim are_complete(arrivals, trip, at)
}

proof fn departures_are_complete(arrivals: [Arrival], frontier: Frontier, trip: Trip, at: Int) {
  require 0 <= at < trip.route.size, are_complete(arrivals, trip, at)
  require frontier.cycle == trip.cycle()
  require every arrival in arrivals { frontier.covers_moves(arrival, trip, at) }
  claim frontier.is_complete(trip, at + 1)

  prove every other: List<Stay> {
    if other.size == at + 1 and is_allowed(trip, other) {
      frontier.covers(truck_after(trip, other))
    }
  } by {
    (truck, stay) = (truck_after(trip, other[..at]), other[at])
    if arrivals.first_where(arrival => arrival.truck().beats(truck, frontier.cycle))
        is some(arrival) {
      moves.winner_can_follow(
        arrival.truck(),
        truck,
        trip.route[at],
        stay,
        trip.limits,
        frontier.cycle,
      )
      prove frontier.covers(arrival.after_stay(trip, at, stay))
    }
  }
}

proof fn dead_end_is_final(trip: Trip, at: Int) {
  require 0 <= at < trip.route.size, is_dead_end(trip, at)
  claim is_dead_end(trip, trip.route.size - 1)

  prove every other: List<Stay> {
    if other.size == trip.route.size and is_allowed(trip, other) {
      is_allowed(trip, other[..at + 1])
    }
  } by {
    moves.start_is_allowed(trip, other, at + 1)
  }
}
