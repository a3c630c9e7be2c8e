import ./duty { Duty }
import ./itinerary { Itinerary }
import ./random_trips { random_trip }
import ./samples { dock, lot, trip_at, trip_with_left }

test "it stops at the last lot within reach, even if that's full" {
  route = [lot("7:00"), lot("1:00"), lot("2:00"), lot("1:00", "00:00-24:00"), dock("1:00")]
  expect old_stays(trip_at("06:00", route)) == [0, 0, 30, 0, 600, 0]
}

test "it counts a wait at a dock against the shift" {
  route = [dock("1:00", "12:00-14:00"), lot("1:00"), dock("1:00")]
  expect old_stays(trip_at("00:00", route)) == [0, 0, 600, 0]
}

test "it rests before leaving if the driver is out of hours" {
  expect old_stays(trip_at("06:00", [dock("1:00")], Duty { shift: 840 })) == [600, 0]
}

test "a break before leaving doesn't begin a rested driver's shift" {
  route = [dock("1:00", "12:30-14:00"), dock("1:00")]
  expect old_stays(trip_at("00:00", route)) == [30, 0, 0]
}

test "it isn't told of the weekly limit" {
  expect old_stays(trip_with_left("1:00", "06:00", [lot("1:00"), dock("1:00")])) == [0, 0, 0]
}

test "it takes a dock's hours to hold every day" {
  route = [dock("1:00", "Mon_12:00-14:00 Tue_02:00-03:00"), lot("1:00"), dock("1:00")]
  expect old_stays(trip_at("Sat 00:00", route)) == [0, 0, 0, 0]
}

test "it says where it's stranded" {
  expect old_stays(trip_at("06:00", [lot("1:00"), dock("8:01")])) fails :stranded(1)
}

test "its own clock agrees with the duty clock" {
  for seed in 0..500 {
    trip = random_trip(u64(seed))
    stays = old_stays(trip) catch :stranded(_) { continue }
    fault = Itinerary.follow(trip, stays).first_fault(trip)
    expect fault is none | some((_, :lot_is_full | :waits_too_long))
  }
}

test "an answer that doesn't fit the route is refused" {
  (place, minutes) = each((-1, 30), (0, 30), (3, 30), (1, -1), (1, Int.max_value()))
  stops = [OldStop { place: 0, minutes: 30 }, OldStop { place, minutes }]
  OldPlanner.stops.answer_next(:ok(:stops(stops)))
  expect old_stays(trip_at("06:00", [lot("1:00"), dock("1:00")])) fails :broken(_)
}

test "being stranded off the route is refused" {
  OldPlanner.stops.answer_next(:ok(:stranded(each(-1, 2))))
  expect old_stays(trip_at("06:00", [dock("1:00")])) fails :broken(_)
}
