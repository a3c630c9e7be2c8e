import ./model
import ./old_planner { OldPlanner, OldStop }
import ./samples { dock, lot, minutes, trip_at }

test "an old itinerary that parks at a full lot is faulty, and the new one avoids it" {
  trip = trip_at("09:00", [lot("7:00"), lot("3:00", "18:00-05:00"), dock("3:00")])
  Comparison { old_plan, new_plan } = compare(trip)
  expect old_plan is :faulty(_, 2, :lot_is_full)
  expect new_plan is :found(ours) and ours.arrival() == minutes("32:00")
}

test "the new itinerary can beat a valid old one" {
  trip = trip_at("06:00", [lot("7:00"), lot("3:00"), dock("3:00")])
  Comparison { old_plan, new_plan } = compare(trip)
  expect old_plan is :valid(theirs) and theirs.arrival() == minutes("29:30")
  expect new_plan is :found(ours) and ours.arrival() == minutes("29:00")
}

test "an old planner that cheats on a limit is caught, and isn't followed" {
  OldPlanner.stops.answer_next(:ok(:stops([OldStop { place: 1, minutes: 29 }])))
  Comparison { old_plan, new_plan } = compare(trip_at("06:00", [lot("5:00"), dock("5:00")]))
  expect old_plan is :faulty(_, 2, :over_limit(:driving_between_breaks))
  expect new_plan is :found(ours) and ours.arrival() == minutes("16:30")
}

test "a valid old itinerary stands in for a worse one, or for none" {
  trip = trip_at("06:00", [dock("1:00")])
  theirs = Itinerary.follow(trip, [0, 0])
  worse = each(NewPlan.found(Itinerary.follow(trip, [1, 0])), NewPlan.unreachable(1))
  expect earlier_of(worse, :valid(theirs)) == :found(theirs)
}

test "the search never needs the old itinerary" {
  set_time_limit(120s)
  for seed in 0..300 {
    trip = model.random_trip(u64(seed))
    expect compare(trip).new_plan == find_new_plan(trip)
  }
}
