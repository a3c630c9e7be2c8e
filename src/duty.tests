const limits = Limits {
  driving: 660,
  shift: 840,
  driving_between_breaks: 480,
  break_length: 30,
  rest_length: 600,
}

const tired = Duty { shift: 500, driving: 400, driving_since_break: 300 }

test "a stop counts as a break or a rest only at its full length" {
  expect tired.after_parking(29, limits) == Duty { ..tired, shift: 529 }
  expect tired.after_parking(30, limits) == Duty { shift: 530, driving: 400 }
  expect tired.after_parking(599, limits) == Duty { shift: 1099, driving: 400 }
  expect tired.after_parking(600, limits) == Duty {}
}

test "a rested driver who stays parked hasn't begun a shift" {
  expect Duty {}.after_parking(5, limits) == Duty {}
}

test "a long wait at a dock is no rest" {
  expect tired.after_dock(700, 60) == Duty { ..tired, shift: 1260 }
}

fn broken_by(duty: Duty, drive: Minutes) -> Limit? {
  duty.after_driving(drive).broken_by(drive, limits)
}

test "each limit can be used to its last minute" {
  (duty, left, limit) = each(
    (tired, 180, Limit.driving_between_breaks),
    (Duty { shift: 630, driving: 600 }, 60, Limit.driving),
    (Duty { shift: 800 }, 40, Limit.shift),
  )

  drive = Minutes.of(left) else panic("that's a length")
  expect broken_by(duty, drive) is none
  expect broken_by(duty, drive + 1) == limit
}

test "a driver who is out of hours breaks no limit by staying put" {
  expect broken_by(Duty { shift: 900 }, 0) is none
}
