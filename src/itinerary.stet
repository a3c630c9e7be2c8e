// An itinerary is a visit to each place on the route. The only choice in it is how long to park at
// each lot, so that's all that a planner gives. The times and the duty clock are worked out here.
import ./daily { Minutes, Time }
import ./duty { Duty, Limit, Limits }
import ./trip { Place, Trip }

// The time and the duty clock as a truck leaves a place.
pub data Progress { now: Time, duty: Duty }

// The drive to a place and the time that's spent there, in this order. A truck that passes a lot
// rests there for 0 minutes.
pub data Visit {
  from: Progress,
  driving: Minutes,
  waiting: Minutes,
  working: Minutes,
  resting: Minutes,
}

pub fn Visit.new(place: Place, from: Progress, resting: Minutes) -> Visit {
  (waiting, working) = match place.site {
    :lot(_) => (0, 0)
    :dock(dock) => (
      daily.until_start(dock.open, from.now + place.drive) else panic("a dock has hours"),
      dock.work,
    )
  }

  Visit { from, driving: place.drive, waiting, working, resting }
}

pub fn Visit.arrives(self) -> Time { @from.now + @driving }

pub fn Visit.duty_on_arrival(self) -> Duty { @from.duty.after_driving(@driving) }

pub fn Visit.end(self, limits: Limits) -> Progress {
  Progress {
    now: @arrives() + @waiting + @working + @resting,
    duty: @duty_on_arrival().after_dock(@waiting, @working).after_parking(@resting, limits),
  }
}

pub type Fault = over_limit(Limit) | lot_is_full | parks_at_dock | waits_too_long

pub fn Visit.fault(self, place: Place, limits: Limits) -> Fault? {
  if @duty_on_arrival().broken_by(@driving, limits) is some(limit) { return :over_limit(limit) }
  match place.site {
    :lot(full) => if @resting > 0 and daily.covers(full, @arrives()) { return :lot_is_full }
    :dock(dock) => {
      if @resting > 0 { return :parks_at_dock }
      if dock.max_wait is some(longest) and @waiting > longest { return :waits_too_long }
    }
  }

  none
}

pub data Itinerary { visits: List<Visit> } where visits.size > 0

// Follows the route, and parks at each place for as long as `rests` says.
pub fn Itinerary.follow(trip: Trip, rests: [Minutes]) -> Itinerary {
  require rests.size == trip.route.size

  var visits = List<Visit>(), progress = Progress { now: trip.departs, duty: trip.duty }
  for at, place in trip.route {
    visit = Visit(place, progress, rests[at])
    visits.push(visit)
    progress = visit.end(trip.limits)
  }

  Itinerary { visits }
}

// When the truck reaches the last dock's gate.
pub fn Itinerary.arrival(self) -> Time { @visits[@visits.size - 1].arrives() }

// The first fault and its place on the route. An itinerary is valid if it has none.
pub fn Itinerary.first_fault(self, trip: Trip) -> (Size, Fault)? {
  require @visits.size == trip.route.size

  for at, visit in @visits {
    if visit.fault(trip.route[at], trip.limits) is some(fault) { return (at, fault) }
  }

  none
}
