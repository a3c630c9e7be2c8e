fn period(text: Str) -> Period { Period.read(text) else panic("not a period") }
fn at(text: Str) -> Time { read_minutes(text) else panic("not a time") }

test "lengths are hours and minutes" {
  expect Length.read("0:30") == Length { minutes: 30 }
  expect Length.read("9999:59") == Length { minutes: 599_999 }
  expect Length.read(each("", "8", "8:5", "8:60", ":30", "-1:00", "+1:00", "10000:00", "1:00:00"))
    is none
}

test "a time of day is before 24:00" {
  expect TimeOfDay.read("23:59") == TimeOfDay { minute: 1439 }
  expect TimeOfDay.read("24:00") is none
}

test "a period needs two different times" {
  expect Period.read(each("18:00", "18:00-18:00", "24:00-05:00", "18:00-24:01", "-")) is none
}

test "what's printed reads back" (length: Length, time: TimeOfDay, hours: Period) {
  expect Length.read("{length}") == length
  expect TimeOfDay.read("{time}") == time
  expect Period.read("{hours}") == hours
}

test "a period includes its start and not its end, on any day" {
  evening = period("18:00-05:00")
  days = each(0, 1, 400) * day
  expect evening.covers(days + at(each("18:00", "23:59", "00:00", "04:59")))
  expect not evening.covers(days + at(each("05:00", "17:59")))
}

test "a period can end at midnight, or fill the day" {
  expect period("18:00-00:00") == period("18:00-24:00")
  expect until_end([period("00:00-24:00")], 700) is none
}

test "periods may overlap and come in any order" {
  hours = [period("13:00-15:00"), period("08:00-11:00"), period("06:00-09:00")]
  expect until_start(hours, at("15:00")) == at("15:00")
  expect until_start(hours, at("12:00")) == 60
  expect until_start(hours, at("07:00")) == 0
  expect until_end(hours, at("07:00")) == at("4:00")
  expect until_start([], 0) is none
}

expect time_text(day + 65) == "day 2 01:05"
