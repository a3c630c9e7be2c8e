import ./samples { dock, lot, minutes, trip_at, trip_with_left }

fn fault(trip: Trip, stays: [Stay]) -> (Size, Fault)? {
  Itinerary.follow(trip, stays).first_fault(trip)
}

test "a truck waits for a dock to open, and then works" {
  trip = trip_at("06:00", [dock("1:00", "08:00-12:00", "1:30"), lot("2:00"), dock("1:00")])
  itinerary = Itinerary.follow(trip, [0, 0, 30, 0])
  expect itinerary.visits.map(visit => (visit.waiting, visit.working))
    == [(0, 0), (60, 90), (0, 0), (0, 60)]
  expect itinerary.arrival() == minutes("13:00")
  expect itinerary.first_fault(trip) is none
}

test "a truck that arrives as the dock closes waits for the next day" {
  trip = trip_at("06:00", [dock("4:00", "06:00-10:00")])
  expect Itinerary.follow(trip, [0, 0]).visits[1].waiting == minutes("20:00")
}

test "a break or a rest that's a minute short doesn't count" {
  trip = trip_at("06:00", [lot("7:00"), lot("4:00"), dock("1:00")])
  expect fault(trip, [0, 30, 600, 0]) is none
  expect fault(trip, [0, 29, 600, 0]) == (2, :over_limit(:driving_between_breaks))
  expect fault(trip, [0, 30, 599, 0]) == (3, :over_limit(:shift))
}

test "waiting at a dock uses up the shift, and leaving later saves it" {
  trip = trip_at("00:00", [dock("1:00", "12:00-14:00"), dock("2:00")])
  expect fault(trip, [0, 0, 0]) == (2, :over_limit(:shift))
  expect fault(trip, [60, 0, 0]) is none
}

test "hours that were used before the trip count" {
  trip = trip_at("06:00", [dock("2:00")], Duty { shift: 600, driving: 600 })
  expect fault(trip, [0, 0]) == (1, :over_limit(:driving))
  expect fault(trip, [600, 0]) is none
}

test "a full lot can be passed, and a truck that got in before it filled can stay" {
  trip = trip_at("16:00", [lot("1:59", "18:00-05:00"), dock("1:00")])
  expect fault(trip, [0, 600, 0]) is none
  expect fault(trip, [1, 600, 0]) == (1, :lot_is_full)
  expect fault(trip, [1, 0, 0]) is none
}

test "a dock is no place to park, and may limit the wait" {
  trip = trip_at("06:00", [dock("1:00", "09:00-12:00", max_wait: 60)])
  expect fault(trip, [60, 0]) is none
  expect fault(trip, [59, 0]) == (1, :waits_too_long)
  expect fault(trip, [60, 1]) == (1, :parks_at_dock)
}

test "waiting and working use up the week, and a drive may end on its last minute" {
  trip = trip_with_left("8:00", "05:00", [dock("1:00", "09:00-17:00", "2:00"), dock("5:00")])
  expect fault(trip, [180, 0, 0]) is none
  expect fault(trip, [179, 0, 0]) == (2, :over_limit(:weekly))
}

test "a restart is one whole stay, at the start or at a lot" {
  trip = trip_with_left("1:00", "06:00", [lot("1:00"), lot("0:00"), dock("1:00")])
  restart = minutes("34:00")
  expect fault(trip, [restart, 0, 0, 0]) is none
  expect fault(trip, [0, 0, restart, 0]) is none
  expect fault(trip, [0, restart - 1, restart - 1, 0]) == (3, :over_limit(:weekly))
}
