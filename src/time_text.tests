test "lengths are hours and minutes" {
  expect Length.read("0:30") == Length { minutes: 30 }
  expect Length.read("9999:59") == Length { minutes: 599_999 }
  expect Length.read(each("", "8", "8:5", "8:60", ":30", "-1:00", "+1:00", "10000:00", "1:00:00"))
    is none
}

test "a time of day is before 24:00" {
  expect TimeOfDay.read("23:59") == TimeOfDay { minute: 1439 }
  expect TimeOfDay.read("24:00") is none
}

test "a time of day may follow one day, in any case" {
  expect TimeOfDay.read(each("Fri 09:45", "fRI 9:45")) == TimeOfDay { minute: 585, weekday: 4 }
  expect TimeOfDay.read(
    each("Friday 09:45", "Mon-Fri 09:45", "Fri", "Fri09:45", "Fri  09:45", " 09:45", "Fri 24:00")
  ) is none
}

test "what's printed reads back" (length: Length, time: TimeOfDay) {
  expect Length.read("{length}") == length
  expect TimeOfDay.read("{time}") == time
}
