import ./samples { period }

test "a period that's printed reads back" (hours: Period) {
  expect Period.read_as_24_hour("{hours}") == hours
}

test "12-hour times look like a period, though a file can't hold them" {
  expect looks_like_period("8:00-5:00")
  expect PeriodText.of("8:00-5:00") is none
}

test "a period needs two different times" {
  expect Period.read_as_24_hour(each("18:00", "18:00-18:00", "24:00-05:00", "18:00-24:01", "-"))
    is none
}

test "a period may begin with a day or a range, in any case" {
  expect period(each("Sat 08:00-12:00", "sat 8:00-12:00")).days == Days { first: 5, last: 5 }
  expect period(each("Sun-Thu 18:00-05:00", "SUN-thU 18:00-05:00")).days
    == Days { first: 6, last: 3 }
}

test "any other form of days is refused" {
  days = each(
    "Friday",
    "Fr",
    "Mon-Mon",
    "mon-MON",
    "Mon-",
    "-Fri",
    "Mon-Wed-Fri",
    "Mon,Tue",
    "Mon Tue",
    "Mon - Fri",
    "Mon ",
    " Mon",
    "",
  )
  expect Period.read_as_24_hour("{days} 06:00-14:00") is none
  expect Period.read_as_24_hour(
    each("Mon", "Mon06:00-14:00", "06:00-14:00 Mon", "Fri 18:00-Mon 06:00")
  ) is none
}
