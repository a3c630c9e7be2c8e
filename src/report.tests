import glue
import ./old_planner { OldPlanner, OldStop }
import ./samples { dock, lot, trip_at, trip_with_left }
import ./trip { Place }
import ./units { Stay }

fn printed_lines() -> List<Text> {
  trip = trip_at("06:00", [lot("5:00"), dock("5:00", "17:00-18:00", max_wait: 0)])
  text(trip, comparison.compare(trip)).lines().map(line => "{line}")
}

test "an old itinerary that isn't valid says why" {
  (place, minutes, reason) = each(
    (1, 29, "passes the limit between breaks on the way to Dock"),
    (1, 30, "waits at Dock for longer than that dock allows"),
  )

  OldPlanner.stops.answer_next(:ok(:stops([OldStop { place, minutes }])))
  lines = printed_lines()
  expect lines[1] == "NOT VALID: it {reason}."
  expect lines.last() == "Only the new plan is valid."
}

test "an old itinerary that drives past a limit says so just where it drove" {
  OldPlanner.stops.answer_next(:ok(:stops([])))
  trip = trip_at("06:00", [lot("5:00"), dock("4:00"), dock("0:00")])
  lines = text(trip, comparison.compare(trip)).lines().map(line => "{line}")
  expect lines.filter(line => line.starts_with("Dock")).first_items(2) == [
    "Dock  day 1 15:00  1:00 past the limit between breaks        dock is always open",
    "Dock  day 1 16:00  none left under the limit between breaks  dock is always open",
  ]
}

test "an old itinerary that parks at a dock says so" {
  stops = [OldStop { place: 1, minutes: 90 }, OldStop { place: 2, minutes: 1 }]
  OldPlanner.stops.answer_next(:ok(:stops(stops)))
  expect printed_lines()[1] == "NOT VALID: it parks at Dock, which is a dock."
}

test "the new plan is printed even if the old planner raises an error, or gives no answer" {
  (reply, reason) = each(
    (OldPlanner.stops.failed(glue.LibraryError { message: "no map" }), "no map"),
    (:timed_out, "it didn't answer in time"),
    (:malformed, "it crashed, or its answer couldn't be read"),
  )

  OldPlanner.stops.answer_next(reply)
  lines = printed_lines()
  expect lines[1] == "None: the old planner went wrong: {reason}"
  expect lines[4] == "Arrives at Dock on day 1 17:00. Work starts on day 1 17:00."
}

test "only a stay of the whole length is marked as a restart, in either log" {
  trip = trip_with_left("0:00", "06:00", [lot("1:00"), dock("1:00", work: "34:00")])
  stops = [OldStop { place: 0, minutes: 34 * 60 - 1 }, OldStop { place: 1, minutes: 34 * 60 }]
  OldPlanner.stops.answer_next(:ok(:stops(stops)))
  printed = text(trip, comparison.compare(trip))
  expect printed.lines().filter(line => line.ends_with(" (restart)")) == [
    "day 2 16:59  34:00  resting at Lot (restart)",
    "day 1 06:00  34:00  resting at Lot (restart)",
  ]
}

// The lines under the verdict, when each plan leaves the start so many minutes late. The old one
// then stops for an hour, so that the new one arrives first.
fn delay_lines(first_dock: Place, old_stay: Stay, new_stay: Stay) -> List<Text> {
  trip = trip_at("06:00", [first_dock, lot("1:00"), dock("1:00", "18:00-20:00")])
  plans = Comparison {
    old_plan: :valid(Itinerary.follow(trip, [old_stay, 0, 60, 0])),
    new_plan: :found(Itinerary.follow(trip, [new_stay, 0, 0, 0])),
  }

  printed = text(trip, plans)
  (_, some(from_verdict)) = printed.cut_text("Both plans are valid") else panic("no verdict")
  from_verdict.lines()[1..].map(line => "{line}")
}

test "a dock is late by when its work starts, and not by when the truck reaches its gate" {
  opens_at_half_past = dock("1:00", "07:30-12:00")
  expect delay_lines(opens_at_half_past, 0, 30) == []
  expect delay_lines(opens_at_half_past, 31, 0) == []
  expect delay_lines(opens_at_half_past, 0, 31)
    == ["The new plan starts work at Dock 0:01 later than the old one."]
}

test "a late dock's name can't send control characters to the terminal" {
  expect delay_lines(Place { ..dock("1:00"), name: "Mill\u{1b}[2J" }, 0, 5)
    == ["The new plan starts work at Mill\u{fffd}[2J 0:05 later than the old one."]
}
