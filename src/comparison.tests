import ./old_planner { OldPlanner, OldStop }
import ./random_trips { random_trip }
import ./samples { dock, lot, minutes, trip_at }

// `ours` arrives with `theirs` after as many stops, and starts some dock's work later.
fn puts_off_for_nothing(trip: Trip, ours: Itinerary, theirs: Itinerary) -> Bool {
  if ours.arrival() != theirs.arrival() or ours.stop_count() != theirs.stop_count() { return false }
  for at, place in trip.route {
    is_later = ours.visits[at].starts_work() > theirs.visits[at].starts_work()
    if place.site is :dock(_) and is_later { return true }
  }

  false
}

test "an old itinerary that parks at a full lot is faulty, and the new one avoids it" {
  trip = trip_at("09:00", [lot("7:00"), lot("3:00", "18:00-05:00"), dock("3:00")])
  Comparison { old_plan, new_plan } = compare(trip)
  expect old_plan is :faulty(_, 2, :lot_is_full)
  expect new_plan is :found(ours) and ours.arrival() == minutes("32:00")
}

test "the new itinerary can beat a valid old one" {
  trip = trip_at("06:00", [lot("7:00"), lot("3:00"), dock("3:00")])
  Comparison { old_plan, new_plan } = compare(trip)
  expect old_plan is :valid(theirs) and theirs.arrival() == minutes("29:30")
  expect new_plan is :found(ours) and ours.arrival() == minutes("29:00")
}

test "an old planner that cheats on a limit is caught, and isn't followed" {
  OldPlanner.stops.answer_next(:ok(:stops([OldStop { place: 1, minutes: 29 }])))
  Comparison { old_plan, new_plan } = compare(trip_at("06:00", [lot("5:00"), dock("5:00")]))
  expect old_plan is :faulty(_, 2, :over_limit(:driving_between_breaks))
  expect new_plan is :found(ours) and ours.arrival() == minutes("16:30")
}

test "a tie goes to a valid old itinerary just when the new one serves a dock later" {
  // Every one of these plans starts the second dock's work at 12:00.
  route = [lot("1:00"), dock("1:00"), lot("0:30"), dock("0:30", "12:00-13:00"), lot("0:00")]
  trip = trip_at("06:00", route + [dock("1:00")])
  theirs = Itinerary.follow(trip, [0, 30, 0, 0, 0, 1, 0])
  (stays, gives_way) = each<(List<Stay>, Bool)>(
    ([0, 31, 0, 0, 0, 1, 0], true),
    ([31, 0, 0, 0, 0, 1, 0], true),   // Leaving late is a stop.
    ([30, 0, 0, 0, 0, 1, 0], false),  // No dock is later.
    ([0, 0, 0, 40, 0, 1, 0], false),  // The first dock is earlier.
    ([0, 31, 0, 9, 0, 0, 0], false),  // It arrives earlier.
  )

  ours = Itinerary.follow(trip, stays)
  expect break_tie(trip, :found(ours), :valid(theirs))
    == :found(if gives_way { theirs } else { ours })

  with_another_stop = Itinerary.follow(trip, [0, 30, 0, 5, 0, 1, 0])
  expect break_tie(trip, :found(ours), :valid(with_another_stop)) == :found(ours)
  expect break_tie(trip, :found(ours), :faulty(theirs, 1, :lot_is_full)) == :found(ours)
}

test "the new plan is the search's, unless that ties with a valid old one and puts off a dock" {
  set_time_limit(120s)

  // The random trips draw no such tie. On this route the second dock makes the truck wait, so the
  // first can often be served later at no cost.
  route = [lot("8:00"), dock("4:00", "06:00-10:00"), dock("0:30", "13:00-17:00"), dock("1:00")]
  trips = List.filled_by(300, seed => random_trip(u64(seed)))
    + List.filled_by(24, hour => trip_at("{hour}:00", route))

  var ties = 0
  for index, trip in trips {
    plans = compare(trip)
    var expected = find_new_plan(trip)
    if expected is :found(ours) and plans.old_plan is :valid(theirs) {
      if puts_off_for_nothing(trip, ours, theirs) {
        expected = :found(theirs)
        ties += 1
      }
    }

    expect (index, plans.new_plan) == (index, expected)
  }

  expect ties >= 3
}
