import ./samples { period }

test "a period that's printed reads back" (hours: Period) { expect Period.read("{hours}") == hours }

test "a period needs two different times" {
  expect Period.read(each("18:00", "18:00-18:00", "24:00-05:00", "18:00-24:01", "-")) is none
}

test "a period may begin with a day or a range, in any case" {
  expect period(each("Sat 08:00-12:00", "sat 8:00-12:00")).days == Days { first: 5, last: 5 }
  expect period(each("Sun-Thu 18:00-05:00", "SUN-thU 18:00-05:00")).days
    == Days { first: 6, last: 3 }
}

test "any other form of days is refused" {
  days = each(
    "Friday",
    "Fr",
    "Mon-Mon",
    "mon-MON",
    "Mon-",
    "-Fri",
    "Mon-Wed-Fri",
    "Mon,Tue",
    "Mon Tue",
    "Mon - Fri",
    "Mon ",
    " Mon",
    "",
  )
  expect Period.read("{days} 06:00-14:00") is none
  expect Period.read(each("Mon", "Mon06:00-14:00", "06:00-14:00 Mon", "Fri 18:00-Mon 06:00"))
    is none
}
