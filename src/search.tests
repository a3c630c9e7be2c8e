import ./daily { day, week }
import ./duty { Duty, WeeklyLimit }
import ./itinerary { Itinerary }
import ./model
import ./random_trips {
  long_tick, random_short_trip, random_trip, short_trip_length, with_days, with_weekly_limit,
}
import ./samples { dock, lot, minutes, trip_at, trip_with_left }

test "a short trip has no stops" {
  expect best_rests(trip_at("06:00", [lot("4:00"), dock("4:00")])) == [0, 0, 0]
}

test "it stops early when the last lot within reach will be full" {
  route = [lot("5:00"), lot("4:00", "19:00-05:00"), lot("1:30", "18:00-05:00"), dock("3:00")]
  expect best_rests(trip_at("09:00", route)) == [0, 600, 0, 30, 0]
}

test "it rests longer, until the next lot has room" {
  route = [lot("8:00"), lot("7:00", "20:00-09:07"), dock("3:00")]
  expect best_rests(trip_at("06:00", route)) == [0, minutes("12:07"), 30, 0]
}

test "it leaves later, so that a wait at a dock doesn't use up the shift" {
  route = [dock("1:00", "12:00-14:00"), dock("2:00")]
  expect best_rests(trip_at("00:00", route)) is [60..=660, 0, 0]
}

test "it sleeps on at a lot when the dock won't let it wait" {
  route = [lot("8:00"), dock("4:00", "09:00-12:00", max_wait: 15)]
  rests = best_rests(trip_at("06:00", route))
  expect rests.sum() == minutes("14:45")
}

test "it stops for less than a break when only that fits the shift" {
  duty = Duty { shift: minutes("12:50") }
  route = [dock("1:00", "07:10-08:00", max_wait: 0)]
  expect best_rests(trip_at("06:00", route, duty)) == [10, 0]
}

test "a driver who is out of hours rests first" {
  duty = Duty { shift: 900, driving: 700 }
  expect best_rests(trip_at("06:00", [dock("0:01")], duty)) == [600, 0]
}

test "a rest can be stretched by a minute short of a day" {
  trip = trip_at("06:00", [dock("0:01", "16:00-16:01", max_wait: 0)], Duty { shift: 900 })
  expect best_rests(trip) == [600 + day - 1, 0]
}

test "the longest rest that can be asked for can still be stretched" {
  trip = trip_at("06:00", [dock("0:01", "05:00-05:01", max_wait: 0)], Duty { shift: 900 })
  longest = Trip { ..trip, limits: Limits { ..trip.limits, rest_length: minutes("9999:59") } }
  expect best_rests(longest) == [416 * day + minutes("22:59"), 0]
}

test "it names the first place that can't be reached" {
  expect best_rests(trip_at("06:00", [lot("1:00"), lot("8:01"), dock("1:00")])) fails Unreachable {
    place: 2,
  }

  always_full = [lot("5:00", "00:00-24:00"), dock("5:00")]
  expect best_rests(trip_at("06:00", always_full)) fails Unreachable { place: 2 }
}

test "it restarts before the week runs out, if that's the last lot with room" {
  route = [lot("2:00"), lot("5:00", "00:00-24:00"), dock("3:00")]
  expect best_rests(trip_with_left("9:59", "06:00", route)) == [0, minutes("34:00"), 0, 0]
}

test "it leaves late, so that a wait at a dock doesn't use up the week" {
  route = [dock("1:00", "09:00-17:00", "2:00"), dock("5:00")]
  expect best_rests(trip_with_left("8:00", "05:00", route)) == [180, 0, 0]
}

test "a rest can be stretched by a minute short of a week" {
  trip = trip_at("Mon 06:00", [dock("0:01", "Mon_16:00-16:01", max_wait: 0)], Duty { shift: 900 })
  expect best_rests(trip) == [600 + week - 1, 0]
}

test "the longest restart that can be asked for can be stretched as far" {
  trip = trip_with_left("0:00", "Mon 06:00", [dock("0:01", "Thu_21:59-22:00", max_wait: 0)])
  weekly = WeeklyLimit { on_duty: 70 * 60, restart_length: minutes("9999:59") }
  longest = Trip { ..trip, limits: Limits { ..trip.limits, weekly } }
  expect best_rests(longest) == [minutes("9999:59") + week - 1, 0]
}

// The search's arrival and count of stops.
fn outcome(trip: Trip) -> (Int, Int)? {
  rests = best_rests(trip) catch _ { return none }
  itinerary = Itinerary.follow(trip, rests)
  expect itinerary.first_fault(trip) is none
  (itinerary.arrival(), rests.count(rest => rest > 0))
}

test "it finds the same arrival and number of stops as trying every stay" {
  set_time_limit(120s)
  var with_several_stops = 0, impossible = 0
  for seed in 0..1000 {
    trip = random_trip(u64(seed))
    expected = model.best(trip, model.Effort { tick: long_tick })
    expect (seed, outcome(trip)) == (seed, expected)
    if expected is none { impossible += 1 }
    if expected is some((_, 2..)) { with_several_stops += 1 }
  }

  expect with_several_stops > 200 and impossible > 50
}

test "it's right to the minute on short trips" {
  set_time_limit(120s)
  var with_several_stops = 0, too_late = 0
  for seed in 0..1000 {
    trip = random_short_trip(u64(seed))
    deadline = trip.departs + short_trip_length
    expected = model.best(trip, model.Effort { tick: 1, deadline })
    in_time = if outcome(trip) is some(found) and found.0 <= deadline { found } else { none }
    expect (seed, in_time) == (seed, expected)
    if expected is none { too_late += 1 }
    if expected is some((_, 2..)) { with_several_stops += 1 }
  }

  expect with_several_stops > 200 and too_late > 50
}

test "it keeps a weekly limit as well as trying every stay does" {
  set_time_limit(120s)
  var held_up = 0
  for seed in 0..500 {
    unlimited = random_trip(u64(seed))
    trip = with_weekly_limit(unlimited, u64(seed), long_tick)
    expected = model.best(trip, model.Effort { tick: long_tick })
    expect (seed, outcome(trip)) == (seed, expected)
    if expected is not none and expected != outcome(unlimited) { held_up += 1 }
  }

  expect held_up > 100
}

test "it keeps a weekly limit to the minute on short trips" {
  set_time_limit(120s)
  var held_up = 0
  for seed in 0..500 {
    unlimited = random_short_trip(u64(seed))
    trip = with_weekly_limit(unlimited, u64(seed), 1)
    deadline = trip.departs + short_trip_length
    expected = model.best(trip, model.Effort { tick: 1, deadline })
    in_time = if outcome(trip) is some(found) and found.0 <= deadline { found } else { none }
    expect (seed, in_time) == (seed, expected)
    if expected is not none and expected != outcome(unlimited) { held_up += 1 }
  }

  expect held_up > 50
}

// With no deadline the model would take too long, so it gets the search's arrival, or three weeks
// if there's none. Every other trip has a weekly limit too.
test "it plans by the week as well as trying every stay does" {
  set_time_limit(120s)
  var over_a_week = 0, impossible = 0
  for seed in 0..500 {
    var trip = with_days(random_trip(u64(seed)), u64(seed))
    if seed % 2 == 0 { trip = with_weekly_limit(trip, u64(seed), long_tick) }

    found = outcome(trip)
    deadline = found.map(best => best.0) else trip.departs + 3 * week
    expected = model.best(trip, model.Effort { tick: long_tick, deadline, extra_stay: week })
    expect (seed, found) == (seed, expected)
    if expected is none {
      impossible += 1
    } else if deadline > trip.departs + week {
      over_a_week += 1
    }
  }

  expect over_a_week > 10 and impossible > 25
}

test "it plans by the week to the minute on short trips" {
  set_time_limit(120s)
  var with_several_stops = 0
  for seed in 0..500 {
    var trip = with_days(random_short_trip(u64(seed)), u64(seed))
    if seed % 2 == 0 { trip = with_weekly_limit(trip, u64(seed), 1) }
    deadline = trip.departs + short_trip_length
    expected = model.best(trip, model.Effort { tick: 1, deadline })
    in_time = if outcome(trip) is some(found) and found.0 <= deadline { found } else { none }
    expect (seed, in_time) == (seed, expected)
    if expected is some((_, 2..)) { with_several_stops += 1 }
  }

  expect with_several_stops > 50
}
