fn period(text: Str) -> Period { Period.read(text) else panic("not a period") }
fn at(text: Str) -> Time { read_minutes(text) else panic("not a time") }

test "lengths are hours and minutes" {
  expect Length.read("0:30") == Length { minutes: 30 }
  expect Length.read("9999:59") == Length { minutes: 599_999 }
  expect Length.read(each("", "8", "8:5", "8:60", ":30", "-1:00", "+1:00", "10000:00", "1:00:00"))
    is none
}

test "a time of day is before 24:00" {
  expect TimeOfDay.read("23:59") == TimeOfDay { minute: 1439 }
  expect TimeOfDay.read("24:00") is none
}

test "a time of day may follow one day, in any case" {
  expect TimeOfDay.read(each("Fri 09:45", "fRI 9:45")) == TimeOfDay { minute: 585, weekday: 4 }
  expect TimeOfDay.read(
    each("Friday 09:45", "Mon-Fri 09:45", "Fri", "Fri09:45", "Fri  09:45", " 09:45", "Fri 24:00")
  ) is none
}

test "a period needs two different times" {
  expect Period.read(each("18:00", "18:00-18:00", "24:00-05:00", "18:00-24:01", "-")) is none
}

test "what's printed reads back" (length: Length, time: TimeOfDay, hours: Period) {
  expect Length.read("{length}") == length
  expect TimeOfDay.read("{time}") == time
  expect Period.read("{hours}") == hours
}

test "a period includes its start and not its end, on any day" {
  evening = period("18:00-05:00")
  days = each(0, 1, 400) * day
  expect evening.covers(days + at(each("18:00", "23:59", "00:00", "04:59")))
  expect not evening.covers(days + at(each("05:00", "17:59")))
}

test "a period can end at midnight, or fill the day" {
  expect period("18:00-00:00") == period("18:00-24:00")
  expect until_end([period("00:00-24:00")], 700) is none
}

test "periods may overlap and come in any order" {
  hours = [period("13:00-15:00"), period("08:00-11:00"), period("06:00-09:00")]
  expect until_start(hours, at("15:00")) == at("15:00")
  expect until_start(hours, at("12:00")) == 60
  expect until_start(hours, at("07:00")) == 0
  expect until_end(hours, at("07:00")) == at("4:00")
  expect until_start([], 0) is none
}

test "a period may begin with a day or a range, in any case" {
  expect period(each("Sat 08:00-12:00", "sat 8:00-12:00")).days == Days { first: 5, last: 5 }
  expect period(each("Sun-Thu 18:00-05:00", "SUN-thU 18:00-05:00")).days
    == Days { first: 6, last: 3 }
}

test "any other form of days is refused" {
  days = each(
    "Friday",
    "Fr",
    "Mon-Mon",
    "mon-MON",
    "Mon-",
    "-Fri",
    "Mon-Wed-Fri",
    "Mon,Tue",
    "Mon Tue",
    "Mon - Fri",
    "Mon ",
    " Mon",
    "",
  )
  expect Period.read("{days} 06:00-14:00") is none
  expect Period.read(each("Mon", "Mon06:00-14:00", "06:00-14:00 Mon", "Fri 18:00-Mon 06:00"))
    is none
}

fn on(weekday: Str, time: Str) -> Time {
  (read_weekday(weekday) else panic("not a day")) * day + at(time)
}

test "a range names the days on which its period starts, in any week" {
  nights = period("Sun-Thu 18:00-05:00")
  weeks = each(0, 1, 60) * week
  expect nights.covers(weeks + each(on("Fri", "04:00"), on("Sun", "18:00"), on("Mon", "04:59")))
  expect not nights.covers(weeks + each(on("Sun", "04:00"), on("Fri", "18:00"), on("Sat", "04:00")))
}

test "waits look a whole week ahead" {
  expect until_start([period("Sun-Thu 18:00-05:00")], on("Fri", "17:00")) == at("49:00")
  expect until_start([period("Tue 08:00-08:01")], on("Tue", "08:01")) == week - 1
  expect until_end([period("Wed-Mon 00:00-24:00")], on("Wed", "00:00")) == 6 * day
  expect until_end([period("Mon-Fri 00:00-24:00"), period("Sat-Sun 00:00-24:00")], 0) is none
}
