import ./duty { Duty }
import ./itinerary { Progress }
import ./samples { dock, lot, minutes, usual_limits, weekly_limits }

fn visit_at_noon(place: Place, duty: Duty = Duty {}) -> Visit {
  Visit(place, Progress { now: minutes("12:00"), duty }, 0)
}

test "the driving margin is under the tightest limit" {
  (duty, expected) = each(
    (Duty {}, "6:00 to the limit between breaks"),
    (Duty { shift: 600, driving: 540 }, "0:00 to the driving limit"),
    (Duty { shift: 725 }, "0:05 past the shift limit"),
  )

  expect driving_margin(visit_at_noon(lot("2:00"), duty), usual_limits).text() == expected
}

test "a driver who is out of hours has none left at a place that's 0:00 away" {
  (duty, expected) = each(
    (Duty { shift: 840 }, "0:00 to the shift limit"),
    (Duty { shift: 841 }, "none left under the shift limit"),
    (Duty { shift: 841, driving: 662 }, "none left under the driving limit"),
    (
      Duty { shift: 481, driving: 481, driving_since_break: 481 },
      "none left under the limit between breaks",
    ),
  )

  place = each(lot("0:00"), dock("0:00"))
  expect driving_margin(visit_at_noon(place, duty), usual_limits).text() == expected
}

test "the weekly limit has each kind of margin" {
  (used, drive, expected) = each(
    ("68:00", "2:00", "0:00 to the weekly limit"),
    ("68:01", "2:00", "0:01 past the weekly limit"),
    ("70:01", "0:00", "none left under the weekly limit"),
  )

  visit = visit_at_noon(lot(drive), Duty { weekly: minutes(used) })
  expect driving_margin(visit, weekly_limits).text() == expected
}

test "a place's margin is to its next change" {
  (place, expected) = each(
    (lot("2:00"), "no notes on this lot"),
    (lot("2:00", "18:00-05:00 14:01-15:00"), "lot fills in 0:01"),
    (lot("2:00", "14:00-15:00"), "lot is FULL"),
    (dock("2:00"), "dock is always open"),
    (dock("2:00", "06:00-14:00"), "dock opens in 16:00"),
    (dock("2:00", "06:00-15:00 15:00-16:30"), "dock closes in 2:30"),
  )

  expect place_margin(visit_at_noon(place), place) == expected
}
