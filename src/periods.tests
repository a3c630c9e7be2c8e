import ./samples { minutes, period }
import ./time_text { TimeOfDay }

fn at(time: Str) -> Time {
  (TimeOfDay.read(time) else panic("not a time")).minute_of_week()
}

test "a period includes its start and not its end, on any day" {
  evening = period("18:00-05:00")
  days = each(0, 1, 400) * day
  expect evening.covers(days + at(each("18:00", "23:59", "00:00", "04:59")))
  expect not evening.covers(days + at(each("05:00", "17:59")))
}

test "a period can end at midnight, or fill the day" {
  expect period("18:00-00:00") == period("18:00-24:00")
  expect until_end([period("00:00-24:00")], 700) is none
}

test "periods may overlap and come in any order" {
  hours = [period("13:00-15:00"), period("08:00-11:00"), period("06:00-09:00")]
  expect until_start(hours, at("15:00")) == minutes("15:00")
  expect until_start(hours, at("12:00")) == 60
  expect until_start(hours, at("07:00")) == 0
  expect until_end(hours, at("07:00")) == minutes("4:00")
  expect until_start([], 0) is none
}

test "a range names the days on which its period starts, in any week" {
  nights = period("Sun-Thu 18:00-05:00")
  weeks = each(0, 1, 60) * week
  expect nights.covers(weeks + each(at("Fri 04:00"), at("Sun 18:00"), at("Mon 04:59")))
  expect not nights.covers(weeks + each(at("Sun 04:00"), at("Fri 18:00"), at("Sat 04:00")))
}

test "waits look a whole week ahead" {
  expect until_start([period("Sun-Thu 18:00-05:00")], at("Fri 17:00")) == minutes("49:00")
  expect until_start([period("Tue 08:00-08:01")], at("Tue 08:01")) == week - 1
  expect until_end([period("Wed-Mon 00:00-24:00")], at("Wed 00:00")) == 6 * day
  expect until_end([period("Mon-Fri 00:00-24:00"), period("Sat-Sun 00:00-24:00")], 0) is none
}
