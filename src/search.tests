import ./duty { Duty, WeeklyLimit }
import ./itinerary { Itinerary }
import ./model { Effort }
import ./random_trips {
  long_tick, random_short_trip, random_trip, short_trip_length, with_days, with_weekly_limit,
}
import ./samples { dock, lot, minutes, trip_at, trip_with_left }
import ./units { day, week }

test "a short trip has no stops" {
  expect best_stays(trip_at("06:00", [lot("4:00"), dock("4:00")])) == [0, 0, 0]
}

test "it stops early when the last lot within reach will be full" {
  route = [lot("5:00"), lot("4:00", "19:00-05:00"), lot("1:30", "18:00-05:00"), dock("3:00")]
  expect best_stays(trip_at("09:00", route)) == [0, 600, 0, 30, 0]
}

test "it rests longer, until the next lot has room" {
  route = [lot("8:00"), lot("7:00", "20:00-09:07"), dock("3:00")]
  expect best_stays(trip_at("06:00", route)) == [0, minutes("12:07"), 30, 0]
}

test "it leaves later, so that a wait at a dock doesn't use up the shift" {
  route = [dock("1:00", "12:00-14:00"), dock("2:00")]
  expect best_stays(trip_at("00:00", route)) is [60..=660, 0, 0]
}

test "it sleeps on at a lot when the dock won't let it wait" {
  route = [lot("8:00"), dock("4:00", "09:00-12:00", max_wait: 15)]
  stays = best_stays(trip_at("06:00", route))
  expect stays.sum() == minutes("14:45")
}

test "it stops for less than a break when only that fits the shift" {
  duty = Duty { shift: minutes("12:50") }
  route = [dock("1:00", "07:10-08:00", max_wait: 0)]
  expect best_stays(trip_at("06:00", route, duty)) == [10, 0]
}

test "a driver who is out of hours rests first" {
  duty = Duty { shift: 900, driving: 700 }
  expect best_stays(trip_at("06:00", [dock("0:01")], duty)) == [600, 0]
}

test "a rest can be stretched by a minute short of a day" {
  trip = trip_at("06:00", [dock("0:01", "16:00-16:01", max_wait: 0)], Duty { shift: 900 })
  expect best_stays(trip) == [600 + day - 1, 0]
}

test "the longest rest that can be asked for can still be stretched" {
  trip = trip_at("06:00", [dock("0:01", "05:00-05:01", max_wait: 0)], Duty { shift: 900 })
  longest = Trip { ..trip, limits: Limits { ..trip.limits, rest_length: minutes("9999:59") } }
  expect best_stays(longest) == [416 * day + minutes("22:59"), 0]
}

test "it names the first place that can't be reached" {
  expect best_stays(trip_at("06:00", [lot("1:00"), lot("8:01"), dock("1:00")])) fails Unreachable {
    place: 2,
  }

  always_full = [lot("5:00", "00:00-24:00"), dock("5:00")]
  expect best_stays(trip_at("06:00", always_full)) fails Unreachable { place: 2 }
}

test "it restarts before the week runs out, if that's the last lot with room" {
  route = [lot("2:00"), lot("5:00", "00:00-24:00"), dock("3:00")]
  expect best_stays(trip_with_left("9:59", "06:00", route)) == [0, minutes("34:00"), 0, 0]
}

test "it leaves late, so that a wait at a dock doesn't use up the week" {
  route = [dock("1:00", "09:00-17:00", "2:00"), dock("5:00")]
  expect best_stays(trip_with_left("8:00", "05:00", route)) == [180, 0, 0]
}

test "a rest can be stretched by a minute short of a week" {
  trip = trip_at("Mon 06:00", [dock("0:01", "Mon_16:00-16:01", max_wait: 0)], Duty { shift: 900 })
  expect best_stays(trip) == [600 + week - 1, 0]
}

test "the longest restart that can be asked for can be stretched as far" {
  trip = trip_with_left("0:00", "Mon 06:00", [dock("0:01", "Thu_21:59-22:00", max_wait: 0)])
  weekly = WeeklyLimit { on_duty: 70 * 60, restart_length: minutes("9999:59") }
  longest = Trip { ..trip, limits: Limits { ..trip.limits, weekly } }
  expect best_stays(longest) == [minutes("9999:59") + week - 1, 0]
}

// ---- The search against the slow model ----

// The arrival, and the count of stops.
type Outcome = (Int, Int)

fn search_outcome(trip: Trip) -> Outcome? {
  stays = best_stays(trip) catch _ { return none }
  itinerary = Itinerary.follow(trip, stays)
  expect itinerary.first_fault(trip) is none
  (itinerary.arrival(), stays.count(stay => stay > 0))
}

type Scale = long_trips | short_trips | long_trips_with_days

// How hard the model tries, given what the search found. On long trips with days it would take too
// long with no deadline, so it gets the search's arrival, or three weeks if there's none.
fn Scale.effort(self, trip: Trip, found: Outcome?) -> Effort {
  match self {
    :long_trips => Effort { tick: long_tick }
    :short_trips => Effort { tick: 1, deadline: trip.departs + short_trip_length }
    :long_trips_with_days => Effort {
      tick: long_tick,
      deadline: found.map(best => best.0) else trip.departs + 3 * week,
      extra_stay: week,
    }
  }
}

// `outcome` is none if nothing arrives by the model's deadline.
data Trial { seed: u64, trip: Trip, outcome: Outcome? }

// Expects the search and the model to agree on so many trips. It returns them, so that a test can
// check that enough were of the kind that it's about.
fn agreed_trials(count: Size, scale: Scale, make_trip: fn(u64) -> Trip) -> List<Trial> {
  var trials = List<Trial>()
  for seed in 0..count {
    trip = make_trip(u64(seed))
    found = search_outcome(trip)
    effort = scale.effort(trip, found)
    outcome = if found is some(best) and best.0 <= effort.deadline { best } else { none }
    expect (seed, outcome) == (seed, model.best(trip, effort))
    trials.push(Trial { seed: u64(seed), trip, outcome })
  }

  trials
}

fn Trial.has_several_stops(self) -> Bool { @outcome is some((_, 2..)) }

// There's a plan, and it isn't the one for the same trip with no weekly limit.
fn Trial.is_held_up(self, unlimited: Trip) -> Bool {
  @outcome is not none and @outcome != search_outcome(unlimited)
}

fn Trial.takes_over_a_week(self) -> Bool {
  @outcome is some((arrival, _)) and arrival > @trip.departs + week
}

// The trip with days, and for every other seed a weekly limit too.
fn by_the_week(trip: Trip, seed: u64, tick: Int) -> Trip {
  dated = with_days(trip, seed)
  if seed % 2 == 0 { with_weekly_limit(dated, seed, tick) } else { dated }
}

test "it finds the same arrival and number of stops as trying every stay" {
  set_time_limit(120s)
  trials = agreed_trials(1000, :long_trips, random_trip)
  expect trials.count(trial => trial.has_several_stops()) > 200
  expect trials.count(trial => trial.outcome is none) > 50
}

test "it's right to the minute on short trips" {
  set_time_limit(120s)
  trials = agreed_trials(1000, :short_trips, random_short_trip)
  expect trials.count(trial => trial.has_several_stops()) > 200
  expect trials.count(trial => trial.outcome is none) > 50
}

test "it keeps a weekly limit as well as trying every stay does" {
  set_time_limit(120s)
  trials =
    agreed_trials(500, :long_trips, seed => with_weekly_limit(random_trip(seed), seed, long_tick))
  expect trials.count(trial => trial.is_held_up(random_trip(trial.seed))) > 100
}

test "it keeps a weekly limit to the minute on short trips" {
  set_time_limit(120s)
  trials =
    agreed_trials(500, :short_trips, seed => with_weekly_limit(random_short_trip(seed), seed, 1))
  expect trials.count(trial => trial.is_held_up(random_short_trip(trial.seed))) > 50
}

test "it plans by the week as well as trying every stay does" {
  set_time_limit(120s)
  trials = agreed_trials(500, :long_trips_with_days, seed => {
    by_the_week(random_trip(seed), seed, long_tick)
  })

  expect trials.count(trial => trial.takes_over_a_week()) > 10
  expect trials.count(trial => trial.outcome is none) > 25
}

test "it plans by the week to the minute on short trips" {
  set_time_limit(120s)
  trials = agreed_trials(500, :short_trips, seed => by_the_week(random_short_trip(seed), seed, 1))
  expect trials.count(trial => trial.has_several_stops()) > 50
}
