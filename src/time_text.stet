// Reads and prints lengths of time and times of day, as they're written in the files.
import ./units { MinuteOfDay, MinuteOfWeek, Minutes, Weekday, day }

// Reads "H:MM", as in "0:30" or "11:00".
pub fn read_minutes(text: Str) -> Minutes? {
  (hour_digits, some(minute_digits)) = text.cut(':') else return none
  if hour_digits.size > 4 or minute_digits.size != 2 { return none }
  hours = try hour_digits.parse_digits(10)
  minutes = try minute_digits.parse_digits(10)
  if minutes >= 60 { return none }
  Minutes.of(hours * 60 + minutes)
}

pub fn read_clock(text: Str) -> MinuteOfDay? { MinuteOfDay.of(try read_minutes(text)) }

pub fn length_text(minutes: Int) -> Text {
  require minutes >= 0

  "{minutes / 60}:{(minutes % 60).zero_pad(2)}"
}

pub fn clock_text(minute: Int) -> Text { "{(minute / 60).zero_pad(2)}:{(minute % 60).zero_pad(2)}" }

// A length of time as it's written in a file.
pub data Length { minutes: Minutes }

pub Length is Shown {
  fn text(self) -> Text { length_text(@minutes) }
}

pub Length is FromText {
  misfit = "must be hours and minutes, from 0:00 to 9999:59"
  fn read(text: Str) -> Length? { Length { minutes: try read_minutes(text) } }
}

pub const weekday_names: [Str; 7] = ["Mon", "Tue", "Wed", "Thu", "Fri", "Sat", "Sun"]

pub fn read_weekday(text: Str) -> Weekday? {
  Weekday.of(try weekday_names.find_where(name => name.equals_no_case_ascii(text)))
}

// A time of day as it's written in a file, where it may follow a day of the week.
pub data TimeOfDay { minute: MinuteOfDay, weekday: Weekday? = none }

// Without a day, every day is alike, and Monday stands for them all.
pub fn TimeOfDay.minute_of_week(self) -> MinuteOfWeek { (@weekday else 0) * day + @minute }

pub TimeOfDay is Shown {
  fn text(self) -> Text {
    clock = clock_text(@minute)
    if @weekday is some(weekday) { "{weekday_names[weekday]} {clock}" } else { clock }
  }
}

pub TimeOfDay is FromText {
  misfit = "must be a time of day, from 00:00 to 23:59, after any day, such as Fri"

  fn read(text: Str) -> TimeOfDay? {
    (weekday, some(clock)) = text.cut(' ') else return TimeOfDay { minute: try read_clock(text) }
    TimeOfDay { minute: try read_clock(clock), weekday: try read_weekday(weekday) }
  }
}
