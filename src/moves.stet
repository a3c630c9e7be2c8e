// A trip as a series of moves, each to the next place on the route. It's only for proofs. The
// search is proved in these terms, and `moves_decide` ties them to the rules in safety.stet.
import ./clock_proof { keeps_clock }
import ./duty { Limits }
import ./itinerary { Progress, Visit }
import ./periods { Cycle, minute_in }
import ./safety
import ./trip { Place, Trip }

// A truck as it leaves a place.
pub spec data Truck {
  now: Int,
  shift: Int,
  driving: Int,
  driving_since_break: Int,
  weekly: Int,
  stop_count: Int,
}

pub spec fn truck_at(progress: Progress, stop_count: Int) -> Truck {
  duty = progress.duty
  Truck {
    now: progress.now,
    shift: duty.shift,
    driving: duty.driving,
    driving_since_break: duty.driving_since_break,
    weekly: duty.weekly,
    stop_count,
  }
}

pub spec fn Truck.minute(self, cycle: Cycle) -> Int { minute_in(cycle, @now) }

spec fn wait_at(place: Place, time: Int) -> Int {
  match place.site {
    :lot(_) => 0
    :dock(dock) => periods.until_start(dock.open, minute_in(place.cycle(), time)) else 0
  }
}

// Drives to the place, and does any work there.
pub spec fn Truck.served(self, place: Place) -> Truck {
  work = if place.site is :dock(dock) { dock.work } else { 0 }
  spent = place.drive + wait_at(place, @now + place.drive) + work
  Truck {
    now: @now + spent,
    shift: @shift + spent,
    driving: @driving + place.drive,
    driving_since_break: @driving_since_break + place.drive,
    weekly: @weekly + spent,
    stop_count: @stop_count,
  }
}

pub spec fn Truck.parked(self, stay: Int, limits: Limits) -> Truck {
  is_rest = stay >= limits.rest_length
  Truck {
    now: @now + stay,
    shift: if is_rest or @shift <= 0 { 0 } else { @shift + stay },
    driving: if is_rest { 0 } else { @driving },
    driving_since_break: if stay >= limits.break_length { 0 } else { @driving_since_break },
    weekly: if limits.weekly is some(limit) and stay < limit.restart_length { @weekly } else { 0 },
    stop_count: @stop_count + if stay > 0 { 1 } else { 0 },
  }
}

pub spec fn Truck.can_visit(self, place: Place, stay: Int, limits: Limits) -> Bool {
  arrives = @now + place.drive
  is_in_reach = place.drive == 0
    or (@driving + place.drive <= limits.driving
      and @driving_since_break + place.drive <= limits.driving_between_breaks
      and @shift + place.drive <= limits.shift
      and if limits.weekly is some(limit) { @weekly + place.drive <= limit.on_duty } else { true })
  is_in_reach and match place.site {
    :lot(full) => stay == 0 or not periods.is_within(full, minute_in(place.cycle(), arrives))
    :dock(dock) => stay == 0
      and if dock.max_wait is some(longest) { wait_at(place, arrives) <= longest } else { true }
  }
}

// It leaves at the same minute of the cycle, no later, and with no more on any clock.
pub spec fn Truck.beats(self, other: Truck, cycle: Cycle) -> Bool {
  @minute(cycle) == other.minute(cycle)
    and @shift <= other.shift
    and @driving <= other.driving
    and @driving_since_break <= other.driving_since_break
    and @weekly <= other.weekly
    and (@now < other.now or (@now == other.now and @stop_count <= other.stop_count))
}

// The truck if it stays parked for longer, and gets no break, rest or restart by that.
pub spec fn Truck.lingering(self, minutes: Int) -> Truck {
  Truck { ..self, now: @now + minutes, shift: if @shift <= 0 { 0 } else { @shift + minutes } }
}

// The truck once it has been to the first `stays.size` places, and parked at each for that long.
pub spec fn truck_after(trip: Trip, stays: [Int]) -> Truck {
  claim if stays.size <= trip.route.size { result.stop_count == stays.count(stay => stay > 0) }

  last = stays.size - 1
  if not 0 <= last < trip.route.size {
    return truck_at(Progress { now: trip.departs, duty: trip.duty }, 0)
  }

  truck_after(trip, stays[..last]).served(trip.route[last]).parked(stays[last], trip.limits)
}

// Those moves break no rule.
pub spec fn is_allowed(trip: Trip, stays: [Int]) -> Bool {
  last = stays.size - 1
  if last < 0 { return true }
  last < trip.route.size
    and is_allowed(trip, stays[..last])
    and truck_after(trip, stays[..last]).can_visit(trip.route[last], stays[last], trip.limits)
}

// A visit is one move.
pub proof fn visit_is_move(place: Place, visit: Visit, stop_count: Int, limits: Limits) {
  require safety.serves(place, visit)

  spec truck = truck_at(visit.from, stop_count)
  claim truck.served(place).now == safety.work_start(visit) + visit.working
  claim truck.can_visit(place, visit.resting, limits)
    == (clock_proof.clock_allows(visit, limits) and safety.stops_lawfully(place, visit))

  arrives = safety.arrives(visit)
  minute = minute_in(place.cycle(), arrives)
  match place.site {
    :lot(full) => periods.hours_repeat(full, arrives, minute)

    // Both waits end as the dock first opens, so neither is the shorter.
    :dock(dock) => {
      wait = wait_at(place, arrives)
      periods.hours_repeat(dock.open, arrives + visit.waiting, minute + visit.waiting)
      periods.hours_repeat(dock.open, arrives + wait, minute + wait)
      prove periods.is_within(dock.open, minute + visit.waiting)
      prove periods.is_within(dock.open, arrives + wait)
      prove wait == visit.waiting
    }
  }
}

proof fn moves_follow(trip: Trip, visits: [Visit], stays: [Int], count: Int) {
  require keeps_clock(trip, visits), stays.size == visits.size, 0 <= count <= visits.size
  require every at in 0..visits.size { visits[at].resting == stays[at] }

  spec truck = truck_after(trip, stays[..count])
  claim count == visits.size or truck == truck_at(visits[count].from, truck.stop_count)
  claim is_allowed(trip, stays[..count]) == every at in 0..count {
    clock_proof.clock_allows(visits[at], trip.limits)
      and safety.stops_lawfully(trip.route[at], visits[at])
  }

  if count > 0 {
    last = count - 1
    moves_follow(trip, visits, stays, last)
    visit_is_move(
      trip.route[last],
      visits[last],
      truck_after(trip, stays[..last]).stop_count,
      trip.limits,
    )
  }
}

// When the truck gets to the last of those places.
pub spec fn arrival_after(trip: Trip, stays: [Int]) -> Int {
  require 0 < stays.size <= trip.route.size

  truck_after(trip, stays[..stays.size - 1]).now + trip.route[stays.size - 1].drive
}

// An itinerary is valid exactly when its moves are allowed, and it arrives when they do.
pub proof fn moves_decide(trip: Trip, visits: [Visit], stays: [Int]) {
  require keeps_clock(trip, visits), stays.size == visits.size
  require every at in 0..visits.size { visits[at].resting == stays[at] }
  claim safety.is_valid(trip, visits) == is_allowed(trip, stays)
  claim safety.last_arrival(visits) == arrival_after(trip, stays)
  claim visits.count(visit => visit.resting > 0) == stays.count(stay => stay > 0)

  clock_proof.clock_decides(trip, visits)
  moves_follow(trip, visits, stays, visits.size)
  moves_follow(trip, visits, stays, visits.size - 1)
}

// These stays arrive first, or at the same time and with no more stops.
pub spec fn is_as_good(trip: Trip, ours: [Int], theirs: [Int]) -> Bool {
  require ours.size == trip.route.size, theirs.size == trip.route.size

  arrival_after(trip, ours) < arrival_after(trip, theirs)
    or (arrival_after(trip, ours) == arrival_after(trip, theirs)
      and ours.count(stay => stay > 0) <= theirs.count(stay => stay > 0))
}

// A truck that beats another can make any move that the other can, and then still beats it.
pub proof fn winner_can_follow(
  winner: Truck,
  loser: Truck,
  place: Place,
  stay: Int,
  limits: Limits,
  cycle: Cycle,
) {
  require cycle is :weekly or place.cycle() is :daily
  require winner.beats(loser, cycle), stay >= 0, loser.can_visit(place, stay, limits)
  claim winner.can_visit(place, stay, limits)
  claim winner.served(place)
    .parked(stay, limits)
    .beats(loser.served(place).parked(stay, limits), cycle)

  prove minute_in(place.cycle(), winner.now + place.drive)
    == minute_in(place.cycle(), loser.now + place.drive)
}

// If a parked truck beats another, it still does when both stay a minute longer.
pub proof fn winner_can_linger(truck: Truck, stay: Int, limits: Limits, cycle: Cycle) {
  require stay > 0, truck.driving >= 0, truck.driving_since_break >= 0, truck.weekly >= 0
  claim every other: Truck {
    if truck.parked(stay, limits).beats(other, cycle) {
      truck.parked(stay + 1, limits).beats(other.lingering(1), cycle)
    }
  }
}

pub proof fn start_is_allowed(trip: Trip, stays: [Int], count: Int) {
  require 0 <= count <= stays.size, is_allowed(trip, stays)
  claim is_allowed(trip, stays[..count])

  if count < stays.size { start_is_allowed(trip, stays[..stays.size - 1], count) }
}
