// Finds the rests that give the earliest arrival, and among those the fewest stops.
//
// It moves along the route with every way of getting this far that could still turn out best. At
// each lot a truck may pass, or park for any number of minutes. Hours are the same every day, so
// one truck beats another if it leaves at the same minute of the day, no later, and with no more on
// any clock. A truck that's merely earlier beats nothing, since it may find the next lot full.
import ./daily { Stay, day }
import ./duty { Limits }
import ./itinerary { Progress, Visit }
import ./trip { Place, Trip }

// Candidates share the stops that they have in common.
data Stop { place: Size, minutes: Stay, earlier: Frozen<Stop>? }

data Candidate { progress: Progress, stop_count: Int, last_stop: Frozen<Stop>? }

// A candidate that has got to a place without a fault, and hasn't yet parked there.
data Arrival { visit: Visit, stop_count: Int, last_stop: Frozen<Stop>? }

fn Candidate.beats(self, other: Candidate) -> Bool {
  (ours, theirs) = (@progress.duty, other.progress.duty)
  ours.shift <= theirs.shift
    and ours.driving <= theirs.driving
    and ours.driving_since_break <= theirs.driving_since_break
    and (@progress.now, @stop_count) <= (other.progress.now, other.stop_count)
}

// The candidates that nothing beats, by the minute of the day at which they leave.
type Frontier { by_minute: List<List<Candidate>> }

fn Frontier.new() -> Frontier { Frontier { by_minute: List.filled(day, List<Candidate>()) } }

fn Frontier.beats(self, candidate: Candidate) -> Bool {
  @by_minute[candidate.progress.now % day].any(rival => rival.beats(candidate))
}

fn Frontier.add(edit self, take candidate: Candidate) {
  edit rivals = @by_minute[candidate.progress.now % day]
  rivals.retain(rival => not candidate.beats(rival))
  rivals.push(candidate)
}

fn Frontier.offer(edit self, take candidate: Candidate) {
  if not @beats(candidate) { @add(candidate) }
}

// Adds each stay from `shortest` up to `end`, which have to count as the same kind of stop. Every
// candidate here has to be parked at this lot. Then one that beats a stay can stay longer too, and
// beats all the longer ones.
fn Frontier.add_stays(
  edit self,
  arrival: Arrival,
  at: Size,
  shortest: Stay,
  end: Stay,
  limits: Limits,
) {
  for minutes in shortest..end {
    progress = Visit { ..arrival.visit, resting: minutes }.end(limits)
    candidate = Candidate { progress, stop_count: arrival.stop_count + 1, last_stop: none }
    if @beats(candidate) { return }
    stop = Stop { place: at, minutes, earlier: arrival.last_stop }
    @add(Candidate { ..candidate, last_stop: Frozen.of(stop) })
  }
}

fn Frontier.drive_to(self, place: Place, limits: Limits) -> List<Arrival> {
  var arrivals = List<Arrival>()
  for candidates in @by_minute {
    for Candidate { progress, stop_count, last_stop } in candidates {
      visit = Visit(place, progress, 0)
      if visit.fault(place, limits) is none {
        arrivals.push(Arrival { visit, stop_count, last_stop })
      }
    }
  }

  arrivals
}

// Every worthwhile way to leave the place at position `at`.
fn departures(arrivals: [Arrival], at: Size, place: Place, limits: Limits) -> Frontier {
  var parking =
    arrivals.filter(arrival => Visit { ..arrival.visit, resting: 1 }.fault(place, limits) is none)
  parking.sort_by_int(arrival => arrival.visit.arrives())

  // The order only matters for speed. The first to arrive is the first to be rested, and for a
  // shorter stop, a later arrival tends to have used less of its shift.
  var frontier = Frontier()
  Limits { break_length, rest_length, .. } = limits
  for arrival in parking {
    frontier.add_stays(arrival, at, rest_length, rest_length + day, limits)
  }

  for arrival in reverse parking {
    frontier.add_stays(arrival, at, break_length, rest_length, limits)
    frontier.add_stays(arrival, at, 1, break_length, limits)
  }

  for Arrival { visit, stop_count, last_stop } in arrivals {
    frontier.offer(Candidate { progress: visit.end(limits), stop_count, last_stop })
  }

  frontier
}

// No itinerary gets to this place on the route without a fault.
pub data Unreachable { place: Size }

// How long to park at each place on the route.
pub fn best_rests(trip: Trip) -> List<Stay> {
  claim if succeeds { result.size == trip.route.size }

  var frontier = Frontier(), arrivals = List<Arrival>()
  progress = Progress { now: trip.departs, duty: trip.duty }
  frontier.add(Candidate { progress, stop_count: 0, last_stop: none })
  for at, place in trip.route {
    arrivals = frontier.drive_to(place, trip.limits)
    if arrivals.is_empty() { fail Unreachable { place: at } }
    frontier = departures(arrivals, at, place, trip.limits)
  }

  best = arrivals.min_by(arrival => (arrival.visit.arrives(), arrival.stop_count))
    else panic("the last place was reached")
  var rests: List<Stay> = List.filled(trip.route.size, 0), next = best.last_stop
  while next is some(stop) {
    rests[stop.place] = stop.minutes
    next = stop.earlier
  }

  rests
}
