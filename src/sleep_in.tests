import ./duty { Duty, Limits }
import ./model
import ./random_trips { long_tick, random_short_trip, random_trip, with_days, with_weekly_limit }
import ./samples { dock, lot, minutes, trip_at, usual_limits }
import ./search
import ./units { Stay, stay_limit }

// The stays of a valid plan, once the driver has slept in.
fn slept(trip: Trip, stays: [Stay], deadline: Time? = none) -> List<Stay> {
  plan = Itinerary.follow(trip, stays)
  if plan.first_fault(trip) is not none { panic("the test's plan isn't valid") }
  later_plan(trip, plan, deadline).visits.map(visit => visit.resting)
}

test "the wait goes into the last full rest, and no other stop changes" {
  trip = trip_at("00:00", [lot("1:00"), lot("1:00"), lot("1:00"), dock("1:00", "12:00-13:00")])
  expect slept(trip, [0, 600, 600, 599, 0]) == [0, 600, 721, 599, 0]
  expect slept(trip, [600, 0, 599, 0, 0]) == [1321, 0, 599, 0, 0]
}

test "a plan that doesn't wait at the last dock stays as it is" {
  trip = trip_at("00:00", [dock("1:00", "03:00-04:00"), lot("1:00"), dock("1:00")])
  expect slept(trip, [0, 0, 600, 0]) == [0, 0, 600, 0]
}

test "with no full rest the driver leaves later, unless the shift has begun" {
  route = [lot("1:00"), dock("1:00", "12:00-13:00")]
  expect slept(trip_at("06:00", route), [10, 30, 0]) == [210, 30, 0]
  expect slept(trip_at("06:00", route, Duty { weekly: 60 }), [0, 30, 0]) == [210, 30, 0]
  expect slept(trip_at("06:00", route, Duty { shift: 1 }), [10, 30, 0]) == [10, 30, 0]
  expect slept(trip_at("23:00", route, Duty { shift: 1 }), [600, 30, 0]) == [630, 30, 0]
}

test "a dock after the place to sleep keeps the plan as it is, and one before it doesn't" {
  trip = trip_at("00:00", [lot("1:00"), dock("0:00"), lot("0:00"), dock("1:00", "14:00-15:00")])
  expect slept(trip, [0, 0, 0, 0, 0]) == [0, 0, 0, 0, 0]
  expect slept(trip, [0, 600, 0, 0, 0]) == [0, 600, 0, 0, 0]
  expect slept(trip, [0, 0, 0, 600, 0]) == [0, 0, 0, 660, 0]
}

// The plan gets to the second lot at 12:00, and then waits four hours for the dock.
fn trip_with_full(full: Str) -> Trip {
  trip_at("00:00", [lot("1:00", "02:00-24:00"), lot("1:00", full), dock("1:00", "17:30-18:00")])
}

test "a later stop takes the longest delay at which its lot has room" {
  (full, extra) = each(
    ("14:00-20:00", "1:59"),
    ("12:01-20:00", "0:00"),
    ("12:01-16:00", "4:00"),
    ("12:01-16:01", "0:00"),
    ("13:00-14:00 14:01-20:00", "2:00"),
    ("Tue_14:00-20:00", "4:00"),
  )

  expect slept(trip_with_full(full), [0, 600, 30, 0]) == [0, 600 + minutes(extra), 30, 0]
}

test "a full lot that the truck only passes holds nothing back" {
  expect slept(trip_with_full("00:00-24:00"), [0, 600, 0, 0]) == [0, 870, 0, 0]
}

test "it arrives by the deadline, and still finds room on the way" {
  (deadline, extra) =
    each(("13:30", "0:00"), ("13:31", "0:01"), ("15:00", "0:59"), ("99:00", "4:00"))
  expect slept(trip_with_full("13:00-14:00"), [0, 600, 30, 0], minutes(deadline))
    == [0, 600 + minutes(extra), 30, 0]
}

// The lot has room for two minutes a week, so the truck rests days longer to meet them, and then
// just misses the dock's weekly hour. That rest and that wait add up to more than any Stay.
test "the longest rest can be followed by days of waiting" {
  route = [lot("8:00", "Wed-Mon_00:00-24:00 Tue_00:02-24:00"), dock("1:00", "Mon_06:00-07:00")]
  limits = Limits { ..usual_limits, rest_length: minutes("9999:59") }
  trip = Trip { ..trip_at("Mon 00:00", route, Duty { shift: 840 }), limits }
  stays = search.best_stays(trip)
  expect stays[0] + Itinerary.follow(trip, stays).visits[2].waiting >= stay_limit
  expect slept(trip, stays) == [stays[0] + 1, 30, 0]
}

// Half of the trips have days, and half have a weekly limit. Two in three get longer shifts, so
// that they take breaks after their last rest, at lots that may fill.
fn sleepy_trip(seed: u64, tick: Int) -> Trip {
  var trip = if tick == 1 { random_short_trip(seed) } else { random_trip(seed) }
  if seed % 3 > 0 {
    trip.limits.driving *= 3
    trip.limits.shift *= 3
    trip.limits.rest_length *= 2
  }

  if seed % 2 == 0 { trip = with_days(trip, seed) }
  if seed % 4 < 2 { with_weekly_limit(trip, seed, tick) } else { trip }
}

test "it sleeps in as long as trying every longer stay does" {
  set_time_limit(120s)
  tick = each(long_tick, 1)
  var moved = 0, held_back_by_lots = 0
  for seed in 0..1000 {
    trip = sleepy_trip(u64(seed), tick)
    stays = search.best_stays(trip) catch _ { continue }
    plan = Itinerary.follow(trip, stays)
    deadline = if seed % 5 == 0 { plan.arrival() + seed % 7 * tick } else { none }
    expected = model.slept_in(trip, stays.map(stay => Int(stay)), deadline)
    expect (seed, slept(trip, stays, deadline).map(stay => Int(stay))) == (seed, expected)

    extra = expected.sum() - stays.sum()
    if extra > 0 { moved += 1 }
    if deadline is none and 0 < extra < plan.visits[plan.visits.size - 1].waiting {
      held_back_by_lots += 1
    }
  }

  expect moved > 200 and held_back_by_lots > 3
}
