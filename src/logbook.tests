import ./itinerary { Itinerary }
import ./samples { dock, lot, trip_at }

test "a drive past lots is one entry, and the rest are in the order that they happen" {
  trip = trip_at("00:00", [lot("0:10"), lot("0:20"), lot("0:05"), dock("0:05", "02:00-03:00")])
  logbook = Logbook.of(Itinerary.follow(trip, [15, 0, 30, 0, 0]).visits)
  expect logbook.entries.map(entry => (entry.activity, entry.place, entry.start, entry.end)) == [
    (:resting, 0, 0, 15),
    (:driving, 2, 15, 45),
    (:resting, 2, 45, 75),
    (:driving, 4, 75, 85),
    (:waiting, 4, 85, 120),
    (:working, 4, 120, 180),
  ]

  expect Activity.all.map(activity => logbook.total(activity)) == [40, 60, 35, 45]
}

test "a trip that takes no time has no entries" {
  trip = trip_at("06:00", [dock("0:00", work: "0:00")])
  expect Logbook.of(Itinerary.follow(trip, [0, 0]).visits).entries.is_empty()
}
