// A slow planner that's written from the rules alone, for the search and sleeping in to be compared
// with. It shares no logic with them, and tries every stay in steps of one tick.
import ./duty { Limits }
import ./periods { Days }
import ./trip { Place, Trip }
import ./units { day, week }

// The model takes steps of `tick`, and gives up on a truck that isn't there by `deadline`. It
// tries stays of up to `extra_stay` more than a rest or a restart.
pub data Effort { tick: Int, deadline: Int = Int.max_value(), extra_stay: Int = day }

data Driver {
  now: Int,
  shift_began: Int?,
  driven: Int,
  driven_since_break: Int,
  since_restart: Int,
}

// For each minute of the week, whether the lot is full or the dock is open.
fn timetable(place: Place) -> List<Bool> {
  hours = match place.site {
    :lot(full) => full
    :dock(dock) => dock.open
  }

  var is_listed = List.filled(week, false)
  for period in hours {
    days = period.days else Days { first: 0, last: 6 }
    for weekday in days.first..=days.last + if days.last < days.first { 7 } else { 0 } {
      start = weekday * day + period.start
      for minute in start..start + period.length { is_listed[minute % week] = true }
    }
  }

  is_listed
}

// Spends a tick on duty, and returns when the shift began.
fn Driver.work(edit self, limits: Limits, tick: Int) -> Int {
  began = @shift_began else @now
  @shift_began = began
  @now += tick
  if limits.weekly is not none { @since_restart += tick }
  began
}

fn Driver.drive(edit self, minutes: Int, limits: Limits, tick: Int) -> Bool {
  for _ in 0..minutes / tick {
    began = @work(limits, tick)
    @driven += tick
    @driven_since_break += tick
    if @now - began > limits.shift or @driven > limits.driving { return false }
    if @driven_since_break > limits.driving_between_breaks { return false }
    if limits.weekly is some(weekly) and @since_restart > weekly.on_duty { return false }
  }

  true
}

// Every state in which a driver who has just arrived can leave, and whether that took a stop.
fn ways_to_leave(
  take driver: Driver,
  place: Place,
  is_listed: [Bool],
  limits: Limits,
  effort: Effort,
) -> List<(Driver, Int)> {
  (arrived, tick) = (driver.now, effort.tick)
  match place.site {
    :dock(dock) => {
      while not is_listed[driver.now % week] { _ = driver.work(limits, tick) }
      if dock.max_wait is some(longest) and driver.now - arrived > longest { return [] }
      for _ in 0..dock.work / tick { _ = driver.work(limits, tick) }
      [(driver, 0)]
    }
    :lot(_) => {
      var ways: List<(Driver, Int)> = [(driver, 0)]
      if is_listed[arrived % week] { return ways }
      restart_length = limits.weekly?.restart_length else limits.rest_length
      while driver.now <= min(arrived + restart_length + effort.extra_stay, effort.deadline) {
        driver.now += tick
        if driver.now - arrived >= limits.break_length { driver.driven_since_break = 0 }
        if driver.now - arrived >= limits.rest_length {
          driver = Driver { ..driver, shift_began: none, driven: 0 }
        }

        if driver.now - arrived >= restart_length { driver.since_restart = 0 }
        ways.push((driver, 1))
      }

      ways
    }
  }
}

fn driver_at_start(trip: Trip) -> Driver {
  Driver {
    now: trip.departs,
    shift_began: if trip.duty.shift > 0 { trip.departs - trip.duty.shift } else { none },
    driven: trip.duty.driving,
    driven_since_break: trip.duty.driving_since_break,
    since_restart: trip.duty.weekly,
  }
}

// The earliest arrival, and the fewest stops that give it.
pub fn best(trip: Trip, effort: Effort) -> (Int, Int)? {
  var fewest_stops = Map.of_pairs([(driver_at_start(trip), 0)]), arrivals = List<(Int, Int)>()
  for place in trip.route {
    var next = Map<Driver, Int>()
    is_listed = timetable(place)
    arrivals.clear()
    for before, stops in fewest_stops {
      var driver = copy before
      if not driver.drive(place.drive, trip.limits, effort.tick) { continue }
      if driver.now > effort.deadline { continue }
      for (after, added) in ways_to_leave(driver, place, is_listed, trip.limits, effort) {
        arrivals.push((driver.now, stops))
        edit fewest = next.get_or_insert(after, stops + added)
        fewest = min(fewest, stops + added)
      }
    }

    fewest_stops = next
  }

  arrivals.min()
}

// Drives the trip with these stays, taking each drive and each stay in one step. Returns the
// arrival and when each dock's work starts, or none if that breaks a rule.
fn drive_with(trip: Trip, stays: [Int], timetables: [List<Bool>]) -> (Int, List<Int>)? {
  var driver = driver_at_start(trip), arrived = 0, work_starts = List<Int>()
  for at, place in trip.route {
    if not driver.drive(place.drive, trip.limits, max(place.drive, 1)) { return none }
    arrived = driver.now
    effort = Effort { tick: max(stays[at], 1), deadline: arrived }
    ways = ways_to_leave(driver, place, timetables[at], trip.limits, effort)
    driver = (try ways.get(if stays[at] > 0 { 1 } else { 0 })).0
    if place.site is :dock(dock) { work_starts.push(driver.now - dock.work) }
  }

  (arrived, work_starts)
}

// The stays of a valid plan once the driver has slept in. It drives the trip again for each minute
// of the last wait, and keeps the longest stay that's valid, delays no work and meets the deadline.
pub fn slept_in(trip: Trip, stays: [Int], deadline: Int?) -> List<Int> {
  var bed: Int? = if trip.duty.shift == 0 { 0 } else { none }
  for at, place in trip.route[..trip.route.size - 1] {
    if stays[at] >= trip.limits.rest_length { bed = at }
    if place.site is :dock(_) { bed = none }
  }

  var longest = copy stays, longer = copy stays
  at = bed else return longest
  timetables = trip.route.map(place => timetable(place))
  (arrival, work_starts) = drive_with(trip, stays, timetables) else panic("the plan is valid")
  for _ in arrival..=work_starts[work_starts.size - 1] {
    longer[at] += 1
    (arrives, starts) = drive_with(trip, longer, timetables) else continue
    if starts == work_starts and arrives <= (deadline else arrives) { longest = longer }
  }

  longest
}
