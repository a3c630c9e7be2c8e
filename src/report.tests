import glue
import ./old_planner { OldPlanner, OldStop }
import ./samples { dock, lot, trip_at }

fn printed_lines() -> List<Text> {
  trip = trip_at("06:00", [lot("5:00"), dock("5:00", "17:00-18:00", max_wait: 0)])
  text(trip, comparison.compare(trip)).lines().map(line => "{line}")
}

test "an old itinerary that isn't valid says why" {
  (place, minutes, reason) = each(
    (1, 29, "passes the limit between breaks on the way to Dock"),
    (1, 30, "waits at Dock for longer than that dock allows"),
  )

  OldPlanner.stops.answer_next(:ok(:stops([OldStop { place, minutes }])))
  lines = printed_lines()
  expect lines[1] == "NOT VALID: it {reason}."
  expect lines.last() == "Only the new plan is valid."
}

test "an old itinerary that parks at a dock says so" {
  stops = [OldStop { place: 1, minutes: 90 }, OldStop { place: 2, minutes: 1 }]
  OldPlanner.stops.answer_next(:ok(:stops(stops)))
  expect printed_lines()[1] == "NOT VALID: it parks at Dock, which is a dock."
}

test "the new plan is printed even if the old planner raises an error, or gives no answer" {
  (reply, reason) = each(
    (OldPlanner.stops.failed(glue.LibraryError { message: "no map" }), "no map"),
    (:timed_out, "it didn't answer in time"),
    (:malformed, "it crashed, or its answer couldn't be read"),
  )

  OldPlanner.stops.answer_next(reply)
  lines = printed_lines()
  expect lines[1] == "None: the old planner went wrong: {reason}"
  expect lines[4] == "Arrives at Dock on day 1 17:00. Work starts on day 1 17:00."
}
