// Proves that watching the duty clock is the same as keeping the limits in safety.stet.
import ./duty { Duty, Limits, WeeklyLimit }
import ./itinerary { Visit }
import ./safety { driven, drives_within, has_no_stop, is_on_duty, on_duty_from, time_on_duty }
import ./trip { Trip }

// `next` is the duty clock at the end of `visit`.
pub spec fn ticks(visit: Visit, next: Duty, limits: Limits) -> Bool {
  had = visit.from.duty
  shift = had.shift + visit.driving + visit.waiting + visit.working
  is_rest = visit.resting >= limits.rest_length
  is_break = visit.resting >= limits.break_length
  next.shift == (if is_rest or shift == 0 { 0 } else { shift + visit.resting })
    and next.driving == (if is_rest { 0 } else { had.driving + visit.driving })
    and next.driving_since_break
      == (if is_break { 0 } else { had.driving_since_break + visit.driving })
    and next.weekly
      == if limits.weekly is some(limit) and visit.resting < limit.restart_length {
        had.weekly + visit.driving + visit.waiting + visit.working
      } else {
        0
      }
}

pub spec fn keeps_clock(trip: Trip, visits: [Visit]) -> Bool {
  safety.covers_route(trip, visits)
    and visits[0].from.duty == trip.duty
    and every at in 1..visits.size { ticks(visits[at - 1], visits[at].from.duty, trip.limits) }
}

pub spec fn clock_allows(visit: Visit, limits: Limits) -> Bool {
  had = visit.from.duty
  visit.driving == 0
    or (had.driving + visit.driving <= limits.driving
      and had.driving_since_break + visit.driving <= limits.driving_between_breaks
      and had.shift + visit.driving <= limits.shift
      and if limits.weekly is some(limit) {
        had.weekly + visit.driving <= limit.on_duty
      } else {
        true
      })
}

// The first visit after the latest stop of `length` that's before visit `at`.
spec fn stretch_start(visits: [Visit], length: Int, at: Int) -> Int {
  require 0 <= at <= visits.size
  claim 0 <= result <= at and has_no_stop(visits, result, at, length)
  claim result == 0 or visits[result - 1].resting >= length

  if at == 0 or visits[at - 1].resting >= length {
    at
  } else {
    stretch_start(visits, length, at - 1)
  }
}

spec fn stretch_driving(visits: [Visit], already: Int, length: Int, at: Int) -> Int {
  require 0 <= at <= visits.size

  driven(visits, already, stretch_start(visits, length, at), at)
}

// Of the stretches that end at a visit, the longest has the most driving, so only it matters.
proof fn stretches_decide(visits: [Visit], already: Int, length: Int, limit: Int) {
  require already >= 0
  claim drives_within(visits, already, length, limit) == every last in 0..visits.size {
    visits[last].driving == 0
      or stretch_driving(visits, already, length, last) + visits[last].driving <= limit
  }
}

// The visit in which the shift that's running at visit `at` began, or `at` if none is running.
spec fn shift_start(visits: [Visit], at: Int) -> Int {
  require 0 <= at < visits.size
  claim 0 <= result <= at

  if at == 0 or visits[at].from.duty.shift == 0 { at } else { shift_start(visits, at - 1) }
}

// The shift clock never runs ahead: it measures from some time on duty since the last rest.
proof fn shift_clock_is_right(trip: Trip, visits: [Visit], at: Int) {
  require keeps_clock(trip, visits), 0 <= at < visits.size

  spec first = shift_start(visits, at)
  claim has_no_stop(visits, first, at, trip.limits.rest_length)
  claim visits[at].from.duty.shift == 0 or is_on_duty(trip, visits, first)
  claim visits[at].from.duty.shift == visits[at].from.now - on_duty_from(trip, visits, first)

  if at > 0 { shift_clock_is_right(trip, visits, at - 1) }
}

// Nor does it fall behind: it reaches back to every time on duty since the last rest.
proof fn shift_clock_covers(trip: Trip, visits: [Visit], first: Int, at: Int) {
  require keeps_clock(trip, visits), 0 <= first <= at < visits.size
  require is_on_duty(trip, visits, first), has_no_stop(visits, first, at, trip.limits.rest_length)
  claim visits[at].from.duty.shift >= visits[at].from.now - on_duty_from(trip, visits, first)
  claim first == at or visits[at].from.duty.shift > 0

  if first < at { shift_clock_covers(trip, visits, first, at - 1) }
}

proof fn shift_clock_decides(trip: Trip, visits: [Visit]) {
  require keeps_clock(trip, visits)
  claim safety.shifts_within(trip, visits) == every visit in visits {
    visit.driving == 0 or visit.from.duty.shift + visit.driving <= trip.limits.shift
  }

  prove every last in 0..visits.size {
    every first in 0..=last {
      if is_on_duty(trip, visits, first)
          and has_no_stop(visits, first, last, trip.limits.rest_length) {
        visits[last].from.duty.shift >= visits[last].from.now - on_duty_from(trip, visits, first)
      }
    }
  } by {
    if is_on_duty(trip, visits, first)
        and has_no_stop(visits, first, last, trip.limits.rest_length) {
      shift_clock_covers(trip, visits, first, last)
    }
  }

  prove every at in 0..visits.size {
    if safety.shifts_within(trip, visits) and visits[at].driving > 0 {
      visits[at].from.duty.shift + visits[at].driving <= trip.limits.shift
    }
  } by {
    shift_clock_is_right(trip, visits, at)
  }
}

// The weekly clock holds the time on duty since the last restart.
proof fn weekly_clock_decides(trip: Trip, visits: [Visit], limit: WeeklyLimit) {
  require keeps_clock(trip, visits), trip.limits.weekly == limit
  claim safety.weeks_within(trip, visits) == every visit in visits {
    visit.driving == 0 or visit.from.duty.weekly + visit.driving <= limit.on_duty
  }

  prove every at in 0..visits.size {
    visits[at].from.duty.weekly
      == time_on_duty(visits, trip.duty.weekly, stretch_start(visits, limit.restart_length, at), at)
  }
}

pub proof fn clock_decides(trip: Trip, visits: [Visit]) {
  require keeps_clock(trip, visits)
  claim safety.is_valid(trip, visits) == every at in 0..visits.size {
    clock_allows(visits[at], trip.limits) and safety.stops_lawfully(trip.route[at], visits[at])
  }

  // Each driving clock holds the driving since the last stop that resets it.
  spec limits = trip.limits
  prove every at in 0..visits.size {
    visits[at].from.duty.driving
        == stretch_driving(visits, trip.duty.driving, limits.rest_length, at)
      and visits[at].from.duty.driving_since_break
        == stretch_driving(visits, trip.duty.driving_since_break, limits.break_length, at)
  }

  stretches_decide(visits, trip.duty.driving, limits.rest_length, limits.driving)
  stretches_decide(
    visits, trip.duty.driving_since_break, limits.break_length, limits.driving_between_breaks,
  )
  shift_clock_decides(trip, visits)
  if limits.weekly is some(limit) { weekly_clock_decides(trip, visits, limit) }
}
