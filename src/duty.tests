import ./samples { usual_limits, weekly_limits }

const tired = Duty { shift: 500, driving: 400, driving_since_break: 300 }

test "a stop counts as a break or a rest only at its full length" {
  expect tired.after_parking(29, usual_limits) == Duty { ..tired, shift: 529 }
  expect tired.after_parking(30, usual_limits) == Duty { shift: 530, driving: 400 }
  expect tired.after_parking(599, usual_limits) == Duty { shift: 1099, driving: 400 }
  expect tired.after_parking(600, usual_limits) == Duty {}
}

test "a rested driver who stays parked hasn't begun a shift" {
  expect Duty {}.after_parking(5, usual_limits) == Duty {}
}

test "a long wait at a dock is no rest" {
  expect tired.after_dock(700, 60) == Duty { ..tired, shift: 1260, weekly: 760 }
}

fn broken_by(duty: Duty, drive: Minutes) -> Limit? {
  duty.after_driving(drive).broken_by(drive, usual_limits)
}

test "each limit can be used to its last minute" {
  (duty, left, limit) = each(
    (tired, 180, Limit.driving_between_breaks),
    (Duty { shift: 630, driving: 600 }, 60, Limit.driving),
    (Duty { shift: 800 }, 40, Limit.shift),
  )

  drive = Minutes.of(left) else panic("that's a length")
  expect broken_by(duty, drive) is none
  expect broken_by(duty, drive + 1) == limit
}

test "a driver who is out of hours breaks no limit by staying put" {
  expect broken_by(Duty { shift: 900 }, 0) is none
}

test "parking doesn't use up the week, and only a whole restart gives it back" {
  busy = Duty { ..tired, weekly: 3000 }
  expect busy.after_parking(30, weekly_limits) == Duty { shift: 530, driving: 400, weekly: 3000 }
  expect busy.after_parking(each(600, 34 * 60 - 1), weekly_limits) == Duty { weekly: 3000 }
  expect Duty { weekly: 3000 }.after_parking(5, weekly_limits) == Duty { weekly: 3000 }
  expect busy.after_parking(34 * 60, weekly_limits) == Duty {}
}

test "in a tie, the other limits are named before the weekly one" {
  (duty, limit) = each(
    (Duty { shift: 780, driving: 600, driving_since_break: 420 }, Limit.driving),
    (Duty { shift: 780, driving: 420, driving_since_break: 420 }, Limit.shift),
    (Duty { shift: 420, driving: 420, driving_since_break: 420 }, Limit.driving_between_breaks),
  )

  expect Duty { ..duty, weekly: 69 * 60 }.tightest(weekly_limits) == (limit, 60)
  expect Duty { ..duty, weekly: 69 * 60 + 1 }.tightest(weekly_limits) == (:weekly, 59)
}
