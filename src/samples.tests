// Short ways to write a trip in a test.
import ./duty { Duty, Limits, WeeklyLimit }
import ./periods { Period }
import ./time_text { Length, TimeOfDay }
import ./trip { Dock, Place, Trip }
import ./units { Minutes }

pub const usual_limits = Limits {
  driving: 11 * 60,
  shift: 14 * 60,
  driving_between_breaks: 8 * 60,
  break_length: 30,
  rest_length: 10 * 60,
}

pub const weekly_limits = Limits {
  ..usual_limits,
  weekly: WeeklyLimit { on_duty: 70 * 60, restart_length: 34 * 60 },
}

pub fn minutes(text: Str) -> Minutes { (Length.read(text) else panic("not a length")).minutes }

pub fn period(text: Str) -> Period { Period.read_as_24_hour(text) else panic("not a period") }

// Spaces part the periods, so one with days is written as Mon-Fri_06:00-14:00.
fn hours(text: Str) -> List<Period> { text.words().map(word => period(word.replace("_", " "))) }

pub fn lot(drive: Str, full: Str = "") -> Place {
  Place { name: "Lot", drive: minutes(drive), site: :lot(hours(full)) }
}

pub fn dock(
  drive: Str,
  open: Str = "00:00-24:00",
  work: Str = "1:00",
  max_wait: Minutes? = none,
) -> Place {
  site = Dock { open: hours(open), work: minutes(work), max_wait }
  Place { name: "Dock", drive: minutes(drive), site: :dock(site) }
}

// The start is added, so the first of `places` is at position 1 on the route.
pub fn trip_at(departs: Str, places: [Place], duty: Duty = Duty {}) -> Trip {
  time = TimeOfDay.read(departs) else panic("not a time of day")
  Trip {
    departs: time.minute_of_week(),
    has_weekday: time.weekday is not none,
    limits: usual_limits,
    duty,
    route: [lot("0:00")] + places,
  }
}

// The same with a limit of 70 hours a week, of which so many are left.
pub fn trip_with_left(left: Str, departs: Str, places: [Place]) -> Trip {
  Trip {
    ..trip_at(departs, places, Duty { weekly: 70 * 60 - minutes(left) }),
    limits: weekly_limits,
  }
}
