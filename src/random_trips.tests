// Random trips that are small enough for the slow planner in model.tests. A long trip takes days,
// so all of its times are whole ticks of two hours. A short trip is timed to the minute, and its
// hours begin within an hour of leaving.
import random
import ./duty { Duty, Limits, WeeklyLimit }
import ./periods { Days, Period }
import ./trip { Dock, Place, Trip }
import ./units { day }

pub const long_tick = 120
pub const short_trip_length = 60

fn between(edit rng: random.Rng, least: Int, most: Int) -> Int {
  least + rng.below(most - least + 1)
}

fn ticks(edit rng: random.Rng, least: Int, most: Int) -> Int {
  between(edit rng, least, most) * long_tick
}

fn random_hours(edit rng: random.Rng, count: Int) -> List<Period> {
  var hours = List<Period>()
  for _ in 0..count {
    hours.push(Period { start: ticks(edit rng, 0, 11), length: ticks(edit rng, 1, 7) })
  }

  hours
}

fn random_place(edit rng: random.Rng, is_dock: Bool) -> Place {
  drive = ticks(edit rng, 0, 3)
  count = rng.below(3)
  if not is_dock {
    return Place { name: "Lot", drive, site: :lot(random_hours(edit rng, count)) }
  }

  dock = Dock {
    open: random_hours(edit rng, max(count, 1)),
    work: ticks(edit rng, 0, 1),
    max_wait: if rng.below(2) == 0 { ticks(edit rng, 0, 2) } else { none },
  }

  Place { name: "Dock", drive, site: :dock(dock) }
}

pub fn random_trip(seed: u64) -> Trip {
  var rng = random.new(seed)
  var route: List<Place> = [Place { name: "Start", drive: 0, site: :lot([]) }]
  for _ in 0..rng.below(7) {
    is_dock = rng.below(5) == 0
    route.push(random_place(edit rng, is_dock))
  }

  route.push(random_place(edit rng, true))
  limits = Limits {
    driving: ticks(edit rng, 3, 6),
    shift: ticks(edit rng, 4, 8),
    driving_between_breaks: ticks(edit rng, 2, 5),
    break_length: ticks(edit rng, 1, 2),
    rest_length: ticks(edit rng, 2, 6),
  }

  var duty = Duty {}
  if rng.below(2) == 0 {
    driving_since_break = ticks(edit rng, 0, 2)
    driving = driving_since_break + ticks(edit rng, 0, 2)
    duty = Duty { shift: driving + ticks(edit rng, 0, 3), driving, driving_since_break }
  }

  Trip { departs: ticks(edit rng, 0, 11), limits, duty, route }
}

// Hours that begin within a short trip's length of its departure.
fn hours_soon_after(edit rng: random.Rng, departs: Int, count: Int) -> List<Period> {
  var hours = List<Period>()
  for _ in 0..count {
    start = (departs + rng.below(short_trip_length)) % day
    hours.push(Period { start, length: between(edit rng, 1, 15) })
  }

  hours
}

fn random_near_place(edit rng: random.Rng, departs: Int, is_dock: Bool) -> Place {
  drive = between(edit rng, 0, 6)
  count = rng.below(4)
  if not is_dock {
    return Place { name: "Lot", drive, site: :lot(hours_soon_after(edit rng, departs, count)) }
  }

  dock = Dock {
    open: hours_soon_after(edit rng, departs, count + 2),
    work: between(edit rng, 0, 3),
    max_wait: if rng.below(2) == 0 { between(edit rng, 0, 3) } else { none },
  }

  Place { name: "Dock", drive, site: :dock(dock) }
}

// A trip whose limits and hours are a few minutes long. Half of them run past midnight.
pub fn random_short_trip(seed: u64) -> Trip {
  var rng = random.new(seed)
  departs = if rng.below(2) == 0 { rng.below(day) } else { day - between(edit rng, 1, 20) }
  var route: List<Place> = [Place { name: "Start", drive: 0, site: :lot([]) }]
  for _ in 0..between(edit rng, 1, 6) {
    is_dock = rng.below(5) == 0
    route.push(random_near_place(edit rng, departs, is_dock))
  }

  route.push(random_near_place(edit rng, departs, true))
  break_length = between(edit rng, 1, 6)
  limits = Limits {
    driving: between(edit rng, 6, 18),
    shift: between(edit rng, 8, 26),
    driving_between_breaks: between(edit rng, 5, 11),
    break_length,
    rest_length: break_length + between(edit rng, 0, 12),
  }

  var duty = Duty {}
  if rng.below(2) == 0 {
    driving_since_break = between(edit rng, 0, 4)
    driving = driving_since_break + between(edit rng, 0, 4)
    duty = Duty { shift: driving + between(edit rng, 0, 6), driving, driving_since_break }
  }

  Trip { departs, limits, duty, route }
}

// The same trip with a weekly limit that it may well run into. Its lengths are multiples of `tick`.
pub fn with_weekly_limit(trip: Trip, seed: u64, tick: Int) -> Trip {
  var rng = random.new(seed +% 1_000_000)
  driving = trip.limits.driving / tick
  weekly = WeeklyLimit {
    on_duty: between(edit rng, driving / 2, 2 * driving) * tick,
    restart_length: trip.limits.rest_length + between(edit rng, 0, 14) * tick,
  }

  duty = Duty { ..trip.duty, weekly: trip.duty.driving + between(edit rng, 0, driving) * tick }
  Trip { ..trip, limits: Limits { ..trip.limits, weekly }, duty }
}

// The same trip, leaving on some day of the week. Most of its periods get days.
pub fn with_days(trip: Trip, seed: u64) -> Trip {
  var rng = random.new(seed +% 2_000_000)
  var route = copy trip.route
  for edit place in route {
    match edit place.site {
      :lot(full) => add_days(edit rng, edit full)
      :dock(dock) => add_days(edit rng, edit dock.open)
    }
  }

  Trip { ..trip, departs: rng.below(7) * day + trip.departs, has_weekday: true, route }
}

fn add_days(edit rng: random.Rng, edit hours: [Period]) {
  for edit period in hours {
    first = rng.below(7)
    last = if rng.below(2) == 0 { first } else { rng.below(7) }
    if rng.below(5) > 0 { period.days = Days { first, last } }
  }
}
