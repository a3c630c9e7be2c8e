// Finds the stays that give the earliest arrival, and among those the fewest stops.
//
// It moves along the route with every way of getting this far that could still turn out best. At
// each lot a truck may pass, or park for any number of minutes. The route's hours repeat in a
// cycle of a day or a week, so one truck beats another if it leaves at the same minute of that
// cycle, no later, and with no more on any clock. A truck that's merely earlier beats nothing,
// since it may find the next lot full.
//
// The proof keeps two facts. Each candidate is real: its stops do lead there without a fault. And
// the candidates are complete: for any allowed way of getting this far, one of them beats it.
part search_proof

import ./duty { Limits }
import ./itinerary { Progress, Visit }
import ./moves { Truck, is_allowed, truck_after, truck_at }
import ./periods { Cycle }
import ./safety
import ./trip { Trip }
import ./units { Stay }

// Candidates share the stops that they have in common.
type Stop { place: Size, minutes: Stay, earlier: Frozen<Stop>? }
  claim if @earlier is some(stop) { stop.place < @place }

data Candidate { progress: Progress, stop_count: Int, last_stop: Frozen<Stop>? }

// A candidate that has got to a place without a fault, and hasn't yet parked there.
data Arrival { visit: Visit, stop_count: Int, last_stop: Frozen<Stop>? }

fn Candidate.beats(self, other: Candidate) -> Bool {
  claim every cycle: Cycle {
    if @truck().minute(cycle) == other.truck().minute(cycle) {
      result == @truck().beats(other.truck(), cycle)
    }
  }

  (ours, theirs) = (@progress.duty, other.progress.duty)
  ours.shift <= theirs.shift
    and ours.driving <= theirs.driving
    and ours.driving_since_break <= theirs.driving_since_break
    and ours.weekly <= theirs.weekly
    and (@progress.now, @stop_count) <= (other.progress.now, other.stop_count)
}

// The candidates that nothing beats, by the minute of the cycle at which they leave.
type Frontier { cycle: Cycle, by_minute: List<List<Candidate>> }
  claim @by_minute.size == @cycle.length and every minute in 0..@cycle.length {
    every candidate in @by_minute[minute] { candidate.truck().minute(@cycle) == minute }
  }

fn Frontier.new(cycle: Cycle) -> Frontier {
  Frontier { cycle, by_minute: List.filled(cycle.length, List<Candidate>()) }
}

fn Frontier.beats(self, candidate: Candidate) -> Bool {
  claim result == @covers(candidate.truck())

  @by_minute[@cycle.minute(candidate.progress.now)].any(rival => rival.beats(candidate))
}

fn Frontier.add(edit self, take candidate: Candidate) {
  claim @cycle == old @cycle
  claim every truck: Truck {
    @covers(truck) == ((old self).covers(truck) or candidate.truck().beats(truck, @cycle))
  }

  claim every trip: Trip {
    every count: Int {
      if (old self).is_real(trip, count) and candidate.is_real(trip, count) {
        @is_real(trip, count)
      }
    }
  }

  edit rivals = @by_minute[@cycle.minute(candidate.progress.now)]
  rivals.retain(rival => not candidate.beats(rival))
  rivals.push(candidate)
}

fn Frontier.offer(edit self, take candidate: Candidate) {
  claim @covers(candidate.truck()) and @includes(old self)

  if not @beats(candidate) { @add(candidate) }
}

// Adds each stay from `shortest` up to `end`, which have to count as the same kind of stop. Every
// candidate here has to be parked at this lot. Then one that beats a stay can stay longer too, and
// beats all the longer ones.
fn Frontier.add_stays(
  edit self,
  arrival: Arrival,
  at: Size,
  shortest: Stay,
  end: Stay,
  trip: Trip,
) {
  proved require arrival.is_real(trip, at) and arrival.can_park(trip, at) and shortest > 0
  proved require @is_real(trip, at + 1)
  claim @is_real(trip, at + 1)

  spec truck = arrival.truck().served(trip.route[at])
  proved require @allows_lingering() and are_alike(shortest, end, trip.limits)
  proved require @covers(truck.parked(end, trip.limits))
    or (shortest >= trip.limits.longest_stop() and end == shortest + @cycle.length)
  claim @allows_lingering() and @includes(old self)
  claim every stay in shortest..=end { @covers(truck.parked(stay, trip.limits)) }

  for minutes in shortest..end {
    invariant @is_real(trip, at + 1) and @includes(old self)
    invariant every stay in shortest..minutes { @covers(truck.parked(stay, trip.limits)) }

    // Only the stay that was added last can't yet linger, and this one makes up for that.
    invariant every other: Truck {
      if @covers(other) {
        @covers(other.lingering(1))
          or truck.parked(minutes, trip.limits).beats(other.lingering(1), @cycle)
      }
    }

    visit = Visit { ..arrival.visit, resting: minutes }
    progress = visit.end(trip.limits)
    candidate = Candidate { progress, stop_count: arrival.stop_count + 1, last_stop: none }
    prove candidate.truck() == truck.parked(minutes, trip.limits)
    if @beats(candidate) {
      proof longer_stays_are_covered(self, truck, minutes, end, trip.limits)
      return
    }

    stop = Frozen.of(Stop { place: at, minutes, earlier: arrival.last_stop })
    proof leaving_is_real(trip, at, arrival, minutes, stop)
    @add(Candidate { ..candidate, last_stop: stop })
    proof moves.winner_can_linger(truck, minutes, trip.limits, @cycle)
  }
}

fn Frontier.drive_to(self, at: Size, trip: Trip) -> List<Arrival> {
  proved require at < trip.route.size and @is_real(trip, at)
  claim every arrival in result { arrival.is_real(trip, at) }
  claim @is_kept_in(result, trip, at)

  (place, limits) = (trip.route[at], trip.limits)
  var arrivals = List<Arrival>()
  arrivals.reserve(@by_minute.sum(candidates => candidates.size))
  for minute, candidates in @by_minute {
    for index, Candidate { progress, stop_count, last_stop } in candidates {
      invariant every arrival in arrivals { arrival.is_real(trip, at) }
      invariant every earlier in @by_minute[..minute] {
        every done in earlier { is_kept(done, arrivals, trip, at) }
      }

      invariant every done in candidates[..index] { is_kept(done, arrivals, trip, at) }

      visit = Visit(place, progress, 0)
      proof moves.visit_is_move(place, visit, stop_count, limits)
      if visit.fault(place, limits) is none {
        arrivals.push(Arrival { visit, stop_count, last_stop })
      }
    }
  }

  arrivals
}

fn Arrival.has_room(self, at: Size, trip: Trip) -> Bool {
  claim if @is_real(trip, at) { result == @can_park(trip, at) }

  trip.route[at].site is :lot(full) and not periods.covers(full, @visit.arrives())
}

// Every worthwhile way to leave the place at position `at`.
fn departures(arrivals: [Arrival], at: Size, trip: Trip, cycle: Cycle) -> Frontier {
  proved require cycle == trip.cycle()
  proved require at < trip.route.size and every arrival in arrivals { arrival.is_real(trip, at) }
  claim result.is_real(trip, at + 1)
  claim every arrival in arrivals { result.covers_moves(arrival, trip, at) }

  // These are borrowed, since copying them slows the whole search.
  var parking = List<read Arrival>()
  for arrival in arrivals {
    if arrival.has_room(at, trip) { parking.push(arrival) }
  }

  parking.sort_by_int(arrival => arrival.visit.arrives())

  // Longer kinds of stop go first, so that a truck that lingers into one is already covered. The
  // order of arrivals only matters for speed. The first to arrive is the first to be rested, and
  // for a shorter stop, a later arrival tends to have used less of its shift.
  var frontier = Frontier(cycle)
  Limits { break_length, rest_length, .. } = trip.limits
  longest_stop = trip.limits.longest_stop()
  prove every arrival in arrivals {
    if arrival.can_park(trip, at) { parking.has(arrival) }
  }

  for index, arrival in parking {
    invariant frontier.is_real(trip, at + 1) and frontier.allows_lingering()
    invariant every done in parking[..index] { frontier.covers_stays(done, trip, at, rest_length) }

    frontier.add_stays(arrival, at, longest_stop, longest_stop + cycle.length, trip)
    proof longer_stays_are_covered(
      frontier,
      arrival.truck().served(trip.route[at]),
      longest_stop,
      units.stay_limit,
      trip.limits,
    )

    if rest_length < longest_stop {
      frontier.add_stays(arrival, at, rest_length, longest_stop, trip)
    }
  }

  for index, arrival in reverse parking {
    invariant frontier.is_real(trip, at + 1) and frontier.allows_lingering()
    invariant every done in parking { frontier.covers_stays(done, trip, at, rest_length) }
    invariant every done in parking[index..] { frontier.covers_stays(done, trip, at, 1) }

    frontier.add_stays(arrival, at, break_length, rest_length, trip)
    frontier.add_stays(arrival, at, 1, break_length, trip)
  }

  for index, arrival in arrivals {
    invariant frontier.is_real(trip, at + 1)
    invariant every done in parking { frontier.covers_stays(done, trip, at, 1) }
    invariant every done in arrivals[..index] { frontier.covers(done.after_stay(trip, at, 0)) }

    Arrival { visit, stop_count, last_stop } = arrival
    proof moves.visit_is_move(trip.route[at], visit, stop_count, trip.limits)
    proof leaving_is_real(trip, at, arrival, 0, last_stop)
    candidate = Candidate { progress: visit.end(trip.limits), stop_count, last_stop }
    prove candidate.truck() == arrival.after_stay(trip, at, 0)
    frontier.offer(candidate)
  }

  frontier
}

// No itinerary gets to this place on the route without a fault.
pub data Unreachable { place: Size }

// How long to park at each place on the route.
pub fn best_stays(trip: Trip) -> List<Stay> {
  claim if succeeds { result.size == trip.route.size and is_allowed(trip, result) }

  // If any stays are allowed, it finds some that arrive no later, and with no more stops in a tie.
  claim every other: List<Stay> {
    if other.size == trip.route.size and is_allowed(trip, other) {
      succeeds and moves.is_as_good(trip, result, other)
    }
  }

  // If it fails, no stays get as far as the place that it names.
  claim if fails Unreachable { place } { place < trip.route.size and is_dead_end(trip, place) }

  cycle = trip.cycle()
  var frontier = Frontier(cycle), arrivals = List<Arrival>()
  progress = Progress { now: trip.departs, duty: trip.duty }
  frontier.add(Candidate { progress, stop_count: 0, last_stop: none })
  for at in 0..trip.route.size {
    invariant frontier.is_real(trip, at) and frontier.is_complete(trip, at)
    invariant every arrival in arrivals { arrival.is_real(trip, at - 1) }
    invariant at == 0 or are_complete(arrivals, trip, at - 1)

    arrivals = frontier.drive_to(at, trip)
    proof arrivals_are_complete(frontier, arrivals, trip, at)
    if arrivals.is_empty() {
      proof dead_end_is_final(trip, at)
      fail Unreachable { place: at }
    }

    frontier = departures(arrivals, at, trip, cycle)
    proof departures_are_complete(arrivals, frontier, trip, at)
  }

  best = arrivals.min_by(arrival => (arrival.visit.arrives(), arrival.stop_count))
    else panic("the last place was reached")
  proof leaving_is_real(trip, trip.route.size - 1, best, 0, best.last_stop)
  stays_of(best.last_stop, trip.route.size)
}

fn stays_of(last_stop: Frozen<Stop>?, count: Size) -> List<Stay> {
  claim result == stay_list(last_stop, count)

  var stays: List<Stay> = List.filled(count, 0), next = last_stop
  while next is some(stop) {
    invariant stays.size == count and every place in 0..count {
      if next is some(ahead) and place <= ahead.place {
        stays[place] == 0 and stay_at(last_stop, place) == stay_at(next, place)
      } else {
        stays[place] == stay_at(last_stop, place)
      }
    }

    stays[stop.place] = stop.minutes
    next = stop.earlier
  }

  stays
}
