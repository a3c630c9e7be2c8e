// An itinerary is a visit to each place on the route. The only choice in it is how long to park at
// each lot, so that's all that a planner gives. The times and the duty clock are worked out here.
import ./clock_proof { clock_allows, keeps_clock, ticks }
import ./duty { Duty, Limit, Limits }
import ./periods
import ./safety
import ./trip { Place, Trip }
import ./units { Minutes, Stay, Time }

// The time and the duty clock as a truck leaves a place.
pub data Progress { now: Time, duty: Duty }

// The drive to a place and the time that's spent there, in this order. A truck that passes a lot
// stays there for 0 minutes. `resting` is a stay of any length, since the log calls them all that.
pub data Visit {
  from: Progress,
  driving: Minutes,
  waiting: Minutes,
  working: Minutes,
  resting: Stay,
}

pub fn Visit.new(place: Place, from: Progress, resting: Stay) -> Visit {
  claim result.from == from and result.resting == resting and safety.serves(place, result)

  (waiting, working) = match place.site {
    :lot(_) => (0, 0)
    :dock(dock) => (
      periods.until_start(dock.open, from.now + place.drive) else panic("a dock has hours"),
      dock.work,
    )
  }

  Visit { from, driving: place.drive, waiting, working, resting }
}

pub fn Visit.arrives(self) -> Time { @from.now + @driving }

pub fn Visit.starts_work(self) -> Time { @arrives() + @waiting }

pub fn Visit.duty_on_arrival(self) -> Duty { @from.duty.after_driving(@driving) }

pub fn Visit.end(self, limits: Limits) -> Progress {
  claim result.now == safety.leaves(self) and ticks(self, result.duty, limits)

  Progress {
    now: @arrives() + @waiting + @working + @resting,
    duty: @duty_on_arrival().after_dock(@waiting, @working).after_parking(@resting, limits),
  }
}

pub type Fault = over_limit(Limit) | lot_is_full | parks_at_dock | waits_too_long

pub fn Visit.fault(self, place: Place, limits: Limits) -> Fault? {
  claim (result is none) == (clock_allows(self, limits) and safety.stops_lawfully(place, self))

  if @duty_on_arrival().broken_by(@driving, limits) is some(limit) { return :over_limit(limit) }
  match place.site {
    :lot(full) => if @resting > 0 and periods.covers(full, @arrives()) { return :lot_is_full }
    :dock(dock) => {
      if @resting > 0 { return :parks_at_dock }
      if dock.max_wait is some(longest) and @waiting > longest { return :waits_too_long }
    }
  }

  none
}

pub data Itinerary { visits: List<Visit> } where visits.size > 0

// Follows the route, and parks at each place for as long as `stays` says.
pub fn Itinerary.follow(trip: Trip, stays: [Stay]) -> Itinerary {
  require stays.size == trip.route.size
  claim keeps_clock(trip, result.visits)
  claim every at in 0..stays.size { result.visits[at].resting == stays[at] }

  var visits = List<Visit>(), progress = Progress { now: trip.departs, duty: trip.duty }
  for at, place in trip.route {
    invariant if at == 0 {
      progress.now == trip.departs and progress.duty == trip.duty
    } else {
      visits[0].from.now == trip.departs
        and visits[0].from.duty == trip.duty
        and progress.now == safety.leaves(visits[at - 1])
        and ticks(visits[at - 1], progress.duty, trip.limits)
    }

    invariant every done in 0..at {
      safety.serves(trip.route[done], visits[done]) and visits[done].resting == stays[done]
    }

    invariant every done in 1..at {
      visits[done].from.now == safety.leaves(visits[done - 1])
        and ticks(visits[done - 1], visits[done].from.duty, trip.limits)
    }

    visit = Visit(place, progress, stays[at])
    visits.push(visit)
    progress = visit.end(trip.limits)
  }

  Itinerary { visits }
}

// When the truck reaches the last dock's gate.
pub fn Itinerary.arrival(self) -> Time { @visits[@visits.size - 1].arrives() }

// Leaving late counts as a stop.
pub fn Itinerary.stop_count(self) -> Size { @visits.count(visit => visit.resting > 0) }

// The first fault and its place on the route. An itinerary is valid if it has none.
pub fn Itinerary.first_fault(self, trip: Trip) -> (Size, Fault)? {
  proved require keeps_clock(trip, @visits)
  claim (result is none) == safety.is_valid(trip, @visits)

  proof clock_proof.clock_decides(trip, @visits)
  for at, visit in @visits {
    if visit.fault(trip.route[at], trip.limits) is some(fault) { return (at, fault) }
  }

  none
}
