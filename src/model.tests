// A slow planner that's written from the rules alone, and random trips that are small enough for
// it. The model tries every stay in steps of one tick. A long trip takes days, so its tick is two
// hours. A short trip's tick is a minute, and the model only looks an hour ahead.
import random
import ./daily { Days, Period, day, week }
import ./duty { Duty, Limits, WeeklyLimit }
import ./trip { Dock, Place, Trip }

pub const long_tick = 120
pub const short_trip_length = 60

fn between(edit rng: random.Rng, least: Int, most: Int) -> Int {
  least + rng.below(most - least + 1)
}

fn ticks(edit rng: random.Rng, least: Int, most: Int) -> Int {
  between(edit rng, least, most) * long_tick
}

fn random_hours(edit rng: random.Rng, count: Int) -> List<Period> {
  var hours = List<Period>()
  for _ in 0..count {
    hours.push(Period { start: ticks(edit rng, 0, 11), length: ticks(edit rng, 1, 7) })
  }

  hours
}

fn random_place(edit rng: random.Rng, is_dock: Bool) -> Place {
  drive = ticks(edit rng, 0, 3)
  count = rng.below(3)
  if not is_dock {
    return Place { name: "Lot", drive, site: :lot(random_hours(edit rng, count)) }
  }

  dock = Dock {
    open: random_hours(edit rng, max(count, 1)),
    work: ticks(edit rng, 0, 1),
    max_wait: if rng.below(2) == 0 { ticks(edit rng, 0, 2) } else { none },
  }

  Place { name: "Dock", drive, site: :dock(dock) }
}

pub fn random_trip(seed: u64) -> Trip {
  var rng = random.new(seed)
  var route: List<Place> = [Place { name: "Start", drive: 0, site: :lot([]) }]
  for _ in 0..rng.below(7) {
    is_dock = rng.below(5) == 0
    route.push(random_place(edit rng, is_dock))
  }

  route.push(random_place(edit rng, true))
  limits = Limits {
    driving: ticks(edit rng, 3, 6),
    shift: ticks(edit rng, 4, 8),
    driving_between_breaks: ticks(edit rng, 2, 5),
    break_length: ticks(edit rng, 1, 2),
    rest_length: ticks(edit rng, 2, 6),
  }

  var duty = Duty {}
  if rng.below(2) == 0 {
    driving_since_break = ticks(edit rng, 0, 2)
    driving = driving_since_break + ticks(edit rng, 0, 2)
    duty = Duty { shift: driving + ticks(edit rng, 0, 3), driving, driving_since_break }
  }

  Trip { departs: ticks(edit rng, 0, 11), limits, duty, route }
}

// Hours that begin within a short trip's length of its departure.
fn hours_soon_after(edit rng: random.Rng, departs: Int, count: Int) -> List<Period> {
  var hours = List<Period>()
  for _ in 0..count {
    start = (departs + rng.below(short_trip_length)) % day
    hours.push(Period { start, length: between(edit rng, 1, 15) })
  }

  hours
}

fn random_near_place(edit rng: random.Rng, departs: Int, is_dock: Bool) -> Place {
  drive = between(edit rng, 0, 6)
  count = rng.below(4)
  if not is_dock {
    return Place { name: "Lot", drive, site: :lot(hours_soon_after(edit rng, departs, count)) }
  }

  dock = Dock {
    open: hours_soon_after(edit rng, departs, count + 2),
    work: between(edit rng, 0, 3),
    max_wait: if rng.below(2) == 0 { between(edit rng, 0, 3) } else { none },
  }

  Place { name: "Dock", drive, site: :dock(dock) }
}

// A trip whose limits and hours are a few minutes long. Half of them run past midnight.
pub fn random_short_trip(seed: u64) -> Trip {
  var rng = random.new(seed)
  departs = if rng.below(2) == 0 { rng.below(day) } else { day - between(edit rng, 1, 20) }
  var route: List<Place> = [Place { name: "Start", drive: 0, site: :lot([]) }]
  for _ in 0..between(edit rng, 1, 6) {
    is_dock = rng.below(5) == 0
    route.push(random_near_place(edit rng, departs, is_dock))
  }

  route.push(random_near_place(edit rng, departs, true))
  break_length = between(edit rng, 1, 6)
  limits = Limits {
    driving: between(edit rng, 6, 18),
    shift: between(edit rng, 8, 26),
    driving_between_breaks: between(edit rng, 5, 11),
    break_length,
    rest_length: break_length + between(edit rng, 0, 12),
  }

  var duty = Duty {}
  if rng.below(2) == 0 {
    driving_since_break = between(edit rng, 0, 4)
    driving = driving_since_break + between(edit rng, 0, 4)
    duty = Duty { shift: driving + between(edit rng, 0, 6), driving, driving_since_break }
  }

  Trip { departs, limits, duty, route }
}

// The same trip with a weekly limit that it may well run into. Its lengths are multiples of `tick`.
pub fn with_weekly_limit(trip: Trip, seed: u64, tick: Int) -> Trip {
  var rng = random.new(seed +% 1_000_000)
  driving = trip.limits.driving / tick
  weekly = WeeklyLimit {
    on_duty: between(edit rng, driving / 2, 2 * driving) * tick,
    restart_length: trip.limits.rest_length + between(edit rng, 0, 14) * tick,
  }

  duty = Duty { ..trip.duty, weekly: trip.duty.driving + between(edit rng, 0, driving) * tick }
  Trip { ..trip, limits: Limits { ..trip.limits, weekly }, duty }
}

// The same trip, leaving on some day of the week. Most of its periods get days.
pub fn with_days(trip: Trip, seed: u64) -> Trip {
  var rng = random.new(seed +% 2_000_000)
  var route = copy trip.route
  for edit place in route {
    match edit place.site {
      :lot(full) => add_days(edit rng, edit full)
      :dock(dock) => add_days(edit rng, edit dock.open)
    }
  }

  Trip { ..trip, departs: rng.below(7) * day + trip.departs, has_weekday: true, route }
}

fn add_days(edit rng: random.Rng, edit hours: [Period]) {
  for edit period in hours {
    first = rng.below(7)
    last = if rng.below(2) == 0 { first } else { rng.below(7) }
    if rng.below(5) > 0 { period.days = Days { first, last } }
  }
}

// The model takes steps of `tick`, and gives up on a truck that isn't there by `deadline`. It
// tries stays of up to `extra_stay` more than a rest or a restart.
pub data Effort { tick: Int, deadline: Int = Int.max_value(), extra_stay: Int = day }

data Driver {
  now: Int,
  shift_began: Int?,
  driven: Int,
  driven_since_break: Int,
  since_restart: Int,
}

// For each minute of the week, whether the lot is full or the dock is open.
fn timetable(place: Place) -> List<Bool> {
  hours = match place.site {
    :lot(full) => full
    :dock(dock) => dock.open
  }

  var is_listed = List.filled(week, false)
  for period in hours {
    days = period.days else Days { first: 0, last: 6 }
    for weekday in days.first..=days.last + if days.last < days.first { 7 } else { 0 } {
      start = weekday * day + period.start
      for minute in start..start + period.length { is_listed[minute % week] = true }
    }
  }

  is_listed
}

// Spends a tick on duty, and returns when the shift began.
fn Driver.work(edit self, limits: Limits, tick: Int) -> Int {
  began = @shift_began else @now
  @shift_began = began
  @now += tick
  if limits.weekly is not none { @since_restart += tick }
  began
}

fn Driver.drive(edit self, minutes: Int, limits: Limits, tick: Int) -> Bool {
  for _ in 0..minutes / tick {
    began = @work(limits, tick)
    @driven += tick
    @driven_since_break += tick
    if @now - began > limits.shift or @driven > limits.driving { return false }
    if @driven_since_break > limits.driving_between_breaks { return false }
    if limits.weekly is some(weekly) and @since_restart > weekly.on_duty { return false }
  }

  true
}

// Every state in which a driver who has just arrived can leave, and whether that took a stop.
fn ways_to_leave(
  take driver: Driver,
  place: Place,
  is_listed: [Bool],
  limits: Limits,
  effort: Effort,
) -> List<(Driver, Int)> {
  (arrived, tick) = (driver.now, effort.tick)
  match place.site {
    :dock(dock) => {
      while not is_listed[driver.now % week] { _ = driver.work(limits, tick) }
      if dock.max_wait is some(longest) and driver.now - arrived > longest { return [] }
      for _ in 0..dock.work / tick { _ = driver.work(limits, tick) }
      [(driver, 0)]
    }
    :lot(_) => {
      var ways: List<(Driver, Int)> = [(driver, 0)]
      if is_listed[arrived % week] { return ways }
      restart_length = limits.weekly?.restart_length else limits.rest_length
      while driver.now <= min(arrived + restart_length + effort.extra_stay, effort.deadline) {
        driver.now += tick
        if driver.now - arrived >= limits.break_length { driver.driven_since_break = 0 }
        if driver.now - arrived >= limits.rest_length {
          driver = Driver { ..driver, shift_began: none, driven: 0 }
        }

        if driver.now - arrived >= restart_length { driver.since_restart = 0 }
        ways.push((driver, 1))
      }

      ways
    }
  }
}

fn driver_at_start(trip: Trip) -> Driver {
  Driver {
    now: trip.departs,
    shift_began: if trip.duty.shift > 0 { trip.departs - trip.duty.shift } else { none },
    driven: trip.duty.driving,
    driven_since_break: trip.duty.driving_since_break,
    since_restart: trip.duty.weekly,
  }
}

// The earliest arrival, and the fewest stops that give it.
pub fn best(trip: Trip, effort: Effort) -> (Int, Int)? {
  var fewest_stops = Map.of_pairs([(driver_at_start(trip), 0)]), arrivals = List<(Int, Int)>()
  for place in trip.route {
    var next = Map<Driver, Int>()
    is_listed = timetable(place)
    arrivals.clear()
    for before, stops in fewest_stops {
      var driver = copy before
      if not driver.drive(place.drive, trip.limits, effort.tick) { continue }
      if driver.now > effort.deadline { continue }
      for (after, added) in ways_to_leave(driver, place, is_listed, trip.limits, effort) {
        arrivals.push((driver.now, stops))
        edit fewest = next.get_or_insert(after, stops + added)
        fewest = min(fewest, stops + added)
      }
    }

    fewest_stops = next
  }

  arrivals.min()
}

// Drives the trip with these stays, taking each drive and each stay in one step. Returns the
// arrival and when each dock's work starts, or none if that breaks a rule.
fn drive_with(trip: Trip, stays: [Int], timetables: [List<Bool>]) -> (Int, List<Int>)? {
  var driver = driver_at_start(trip), arrived = 0, work_starts = List<Int>()
  for at, place in trip.route {
    if not driver.drive(place.drive, trip.limits, max(place.drive, 1)) { return none }
    arrived = driver.now
    effort = Effort { tick: max(stays[at], 1), deadline: arrived }
    ways = ways_to_leave(driver, place, timetables[at], trip.limits, effort)
    driver = (try ways.get(if stays[at] > 0 { 1 } else { 0 })).0
    if place.site is :dock(dock) { work_starts.push(driver.now - dock.work) }
  }

  (arrived, work_starts)
}

// The stays of a valid plan once the driver has slept in. It drives the trip again for each minute
// of the last wait, and keeps the longest stay that's valid, delays no work and meets the deadline.
pub fn slept_in(trip: Trip, stays: [Int], deadline: Int?) -> List<Int> {
  var bed: Int? = if trip.duty.shift == 0 { 0 } else { none }
  for at, place in trip.route[..trip.route.size - 1] {
    if stays[at] >= trip.limits.rest_length { bed = at }
    if place.site is :dock(_) { bed = none }
  }

  var longest = copy stays, longer = copy stays
  at = bed else return longest
  timetables = trip.route.map(place => timetable(place))
  (arrival, work_starts) = drive_with(trip, stays, timetables) else panic("the plan is valid")
  for _ in arrival..=work_starts[work_starts.size - 1] {
    longer[at] += 1
    (arrives, starts) = drive_with(trip, longer, timetables) else continue
    if starts == work_starts and arrives <= (deadline else arrives) { longest = longer }
  }

  longest
}
