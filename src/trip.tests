import ./samples { dock, trip_at }

test "days are counted from the departure's, and named if that is" {
  expect trip_at("06:00", [dock("1:00")]).time_text(day + 65) == "day 2 01:05"
  sunday = trip_at("Sun 23:59", [dock("1:00")])
  expect sunday.time_text(sunday.departs) == "day 1 Sun 23:59"
  expect sunday.time_text(sunday.departs + 1) == "day 2 Mon 00:00"
  expect sunday.time_text(sunday.departs + 7 * day) == "day 8 Sun 23:59"
}
