// A slow planner that's written from the rules alone, and random trips that are small enough for
// it. Every time in those trips is a whole number of ticks, and the model tries every stay in
// ticks.
import random
import ./daily { Period }
import ./duty { Duty, Limits }
import ./trip { Dock, Place, Trip }

const tick = 120
const ticks_in_day = 12

fn ticks(edit rng: random.Rng, least: Int, most: Int) -> Int {
  (least + rng.below(most - least + 1)) * tick
}

fn random_hours(edit rng: random.Rng, count: Int) -> List<Period> {
  var hours = List<Period>()
  for _ in 0..count {
    hours.push(Period { start: ticks(edit rng, 0, 11), length: ticks(edit rng, 1, 7) })
  }

  hours
}

fn random_place(edit rng: random.Rng, is_dock: Bool) -> Place {
  drive = ticks(edit rng, 0, 3)
  count = rng.below(3)
  if not is_dock {
    return Place { name: "Lot", drive, site: :lot(random_hours(edit rng, count)) }
  }

  dock = Dock {
    open: random_hours(edit rng, max(count, 1)),
    work: ticks(edit rng, 0, 1),
    max_wait: if rng.below(2) == 0 { ticks(edit rng, 0, 2) } else { none },
  }

  Place { name: "Dock", drive, site: :dock(dock) }
}

pub fn random_trip(seed: u64) -> Trip {
  var rng = random.new(seed)
  var route: List<Place> = [Place { name: "Start", drive: 0, site: :lot([]) }]
  for _ in 0..rng.below(7) {
    is_dock = rng.below(5) == 0
    route.push(random_place(edit rng, is_dock))
  }

  route.push(random_place(edit rng, true))
  limits = Limits {
    driving: ticks(edit rng, 3, 6),
    shift: ticks(edit rng, 4, 8),
    driving_between_breaks: ticks(edit rng, 2, 5),
    break_length: ticks(edit rng, 1, 2),
    rest_length: ticks(edit rng, 2, 6),
  }

  var duty = Duty {}
  if rng.below(2) == 0 {
    driving_since_break = ticks(edit rng, 0, 2)
    driving = driving_since_break + ticks(edit rng, 0, 2)
    duty = Duty { shift: driving + ticks(edit rng, 0, 3), driving, driving_since_break }
  }

  Trip { departs: ticks(edit rng, 0, 11), limits, duty, route }
}

data Driver { now: Int, shift_began: Int?, driven: Int, driven_since_break: Int }

fn is_listed(hours: [Period], now: Int) -> Bool {
  for period in hours {
    for step in 0..period.length / tick {
      if (period.start / tick + step) % ticks_in_day == now / tick % ticks_in_day { return true }
    }
  }

  false
}

// Spends a tick on duty, and returns when the shift began.
fn Driver.work(edit self) -> Int {
  began = @shift_began else @now
  @shift_began = began
  @now += tick
  began
}

fn Driver.drive(edit self, minutes: Int, limits: Limits) -> Bool {
  for _ in 0..minutes / tick {
    began = @work()
    @driven += tick
    @driven_since_break += tick
    if @now - began > limits.shift or @driven > limits.driving { return false }
    if @driven_since_break > limits.driving_between_breaks { return false }
  }

  true
}

// Every state in which a driver who has just arrived can leave, and whether that took a stop.
fn ways_to_leave(take driver: Driver, place: Place, limits: Limits) -> List<(Driver, Int)> {
  arrived = driver.now
  match place.site {
    :dock(dock) => {
      while not is_listed(dock.open, driver.now) { _ = driver.work() }
      if dock.max_wait is some(longest) and driver.now - arrived > longest { return [] }
      for _ in 0..dock.work / tick { _ = driver.work() }
      [(driver, 0)]
    }
    :lot(full) => {
      var ways: List<(Driver, Int)> = [(driver, 0)]
      if is_listed(full, arrived) { return ways }
      for _ in 0..limits.rest_length / tick + ticks_in_day + 1 {
        driver.now += tick
        if driver.now - arrived >= limits.break_length { driver.driven_since_break = 0 }
        if driver.now - arrived >= limits.rest_length {
          driver = Driver { ..driver, shift_began: none, driven: 0 }
        }

        ways.push((driver, 1))
      }

      ways
    }
  }
}

// The earliest arrival, and the fewest stops that give it.
pub fn best(trip: Trip) -> (Int, Int)? {
  start = Driver {
    now: trip.departs,
    shift_began: if trip.duty.shift > 0 { trip.departs - trip.duty.shift } else { none },
    driven: trip.duty.driving,
    driven_since_break: trip.duty.driving_since_break,
  }

  var fewest_stops = Map.of_pairs([(start, 0)]), arrivals = List<(Int, Int)>()
  for place in trip.route {
    var next = Map<Driver, Int>()
    arrivals.clear()
    for before, stops in fewest_stops {
      var driver = copy before
      if not driver.drive(place.drive, trip.limits) { continue }
      for (after, added) in ways_to_leave(driver, place, trip.limits) {
        arrivals.push((driver.now, stops))
        edit fewest = next.get_or_insert(after, stops + added)
        fewest = min(fewest, stops + added)
      }
    }

    fewest_stops = next
  }

  arrivals.min()
}
