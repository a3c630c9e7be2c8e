// What makes an itinerary valid, in the driver's terms. These rules look only at the minutes that
// were spent, and never at the duty clock, so a slip in the clock can't hide in them.
import ./itinerary { Visit }
import ./periods
import ./trip { Place, Trip }

pub spec fn is_valid(trip: Trip, visits: [Visit]) -> Bool {
  limits = trip.limits
  covers_route(trip, visits)
    and drives_within(visits, trip.duty.driving, limits.rest_length, limits.driving)
    and drives_within(
      visits, trip.duty.driving_since_break, limits.break_length, limits.driving_between_breaks,
    )
    and shifts_within(trip, visits)
    and weeks_within(trip, visits)
    and every at in 0..visits.size { stops_lawfully(trip.route[at], visits[at]) }
}

pub spec fn arrives(visit: Visit) -> Int { visit.from.now + visit.driving }

pub spec fn work_start(visit: Visit) -> Int { arrives(visit) + visit.waiting }

pub spec fn leaves(visit: Visit) -> Int { work_start(visit) + visit.working + visit.resting }

// When the truck reaches the last dock's gate.
pub spec fn last_arrival(visits: [Visit]) -> Int {
  require visits.size > 0

  arrives(visits[visits.size - 1])
}

pub spec fn last_work_start(visits: [Visit]) -> Int {
  require visits.size > 0

  work_start(visits[visits.size - 1])
}

// The visits are to each place in order, and each begins as the one before it ends.
pub spec fn covers_route(trip: Trip, visits: [Visit]) -> Bool {
  visits.size == trip.route.size
    and visits[0].from.now == trip.departs
    and (every at in 1..visits.size { visits[at].from.now == leaves(visits[at - 1]) })
    and every at in 0..visits.size { serves(trip.route[at], visits[at]) }
}

// The whole leg is driven, and a dock's work is done as soon as it's open.
pub spec fn serves(place: Place, visit: Visit) -> Bool {
  starts = work_start(visit)
  visit.driving == place.drive and match place.site {
    :lot(_) => visit.waiting == 0 and visit.working == 0
    :dock(dock) => visit.working == dock.work
      and periods.is_within(dock.open, starts)
      and every sooner in arrives(visit)..starts { not periods.is_within(dock.open, sooner) }
  }
}

// The truck only parks at a lot that isn't full as it pulls in, and keeps to a dock's longest wait.
pub spec fn stops_lawfully(place: Place, visit: Visit) -> Bool {
  match place.site {
    :lot(full) => visit.resting == 0 or not periods.is_within(full, arrives(visit))
    :dock(dock) => visit.resting == 0
      and if dock.max_wait is some(longest) { visit.waiting <= longest } else { true }
  }
}

// No stop among visits[first..last] is as long as `length`.
pub spec fn has_no_stop(visits: [Visit], first: Int, last: Int, length: Int) -> Bool {
  every at in first..last { visits[at].resting < length }
}

// The driving in visits[first..end], with what was `already` driven if that's from the start.
pub spec fn driven(visits: [Visit], already: Int, first: Int, end: Int) -> Int {
  visits[first..end].sum(visit => visit.driving) + if first == 0 { already } else { 0 }
}

// Any stretch that has no stop of `stop_length`, and ends in a drive, has at most `limit` of
// driving.
pub spec fn drives_within(visits: [Visit], already: Int, stop_length: Int, limit: Int) -> Bool {
  every last in 0..visits.size {
    every first in 0..=last {
      if visits[last].driving > 0 and has_no_stop(visits, first, last, stop_length) {
        driven(visits, already, first, last + 1) <= limit
      }
    }
  }
}

pub spec fn is_on_duty(trip: Trip, visits: [Visit], at: Int) -> Bool {
  visits[at].driving + visits[at].waiting + visits[at].working > 0
    or (at == 0 and trip.duty.shift > 0)
}

pub spec fn on_duty_from(trip: Trip, visits: [Visit], at: Int) -> Int {
  visits[at].from.now - if at == 0 { trip.duty.shift } else { 0 }
}

// No drive ends more than a shift after any time on duty, unless there's a full rest between them.
pub spec fn shifts_within(trip: Trip, visits: [Visit]) -> Bool {
  every last in 0..visits.size {
    every first in 0..=last {
      if visits[last].driving > 0
          and is_on_duty(trip, visits, first)
          and has_no_stop(visits, first, last, trip.limits.rest_length) {
        arrives(visits[last]) - on_duty_from(trip, visits, first) <= trip.limits.shift
      }
    }
  }
}

// The time on duty in visits[first..end], with what was `already` used if that's from the start.
pub spec fn time_on_duty(visits: [Visit], already: Int, first: Int, end: Int) -> Int {
  visits[first..end].sum(visit => visit.driving + visit.waiting + visit.working)
    + if first == 0 { already } else { 0 }
}

// Any stretch that has no restart, and ends in a drive, has at most the weekly limit on duty.
pub spec fn weeks_within(trip: Trip, visits: [Visit]) -> Bool {
  weekly = trip.limits.weekly else return true
  every last in 0..visits.size {
    every first in 0..=last {
      if visits[last].driving > 0 and has_no_stop(visits, first, last, weekly.restart_length) {
        time_on_duty(visits, trip.duty.weekly, first, last) + visits[last].driving <= weekly.on_duty
      }
    }
  }
}
