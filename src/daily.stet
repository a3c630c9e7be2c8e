// Times of day, lengths of time, and hours that repeat every day or every week. All of them are
// whole minutes.

pub const day = 24 * 60
pub const week = 7 * day

// A point in a trip, counted from the start of the Monday of the week in which it begins.
pub type Time = Int where it >= 0

pub type MinuteOfDay = Int where 0 <= it < day
pub type MinuteOfWeek = Int where 0 <= it < week

// A length of time that the user gave. The longest is 9999:59.
pub type Minutes = Int where 0 <= it < 10_000 * 60

// How long a truck stays parked, which may be up to a week more than the longest rest or restart.
pub type Stay = Int where 0 <= it < stay_limit

pub const stay_limit = 10_000 * 60 + week

// Reads "H:MM", as in "0:30" or "11:00".
fn read_minutes(text: Str) -> Minutes? {
  (hour_digits, some(minute_digits)) = text.cut(':') else return none
  if hour_digits.size > 4 or minute_digits.size != 2 { return none }
  hours = try hour_digits.parse_digits(10)
  minutes = try minute_digits.parse_digits(10)
  if minutes >= 60 { return none }
  Minutes.of(hours * 60 + minutes)
}

fn read_clock(text: Str) -> MinuteOfDay? { MinuteOfDay.of(try read_minutes(text)) }

pub fn length_text(minutes: Int) -> Text {
  require minutes >= 0

  "{minutes / 60}:{(minutes % 60).zero_pad(2)}"
}

fn clock_text(minute: Int) -> Text { "{(minute / 60).zero_pad(2)}:{(minute % 60).zero_pad(2)}" }

// A length of time as it's written in a file.
pub data Length { minutes: Minutes }

pub Length is Shown {
  fn text(self) -> Text { length_text(@minutes) }
}

pub Length is FromText {
  misfit = "must be hours and minutes, from 0:00 to 9999:59"
  fn read(text: Str) -> Length? { Length { minutes: try read_minutes(text) } }
}

// Monday is 0.
pub type Weekday = Int where 0 <= it < 7

const weekday_names: [Str; 7] = ["Mon", "Tue", "Wed", "Thu", "Fri", "Sat", "Sun"]

fn read_weekday(text: Str) -> Weekday? {
  Weekday.of(try weekday_names.find_where(name => name.equals_no_case_ascii(text)))
}

// A time of day as it's written in a file, where it may follow a day of the week.
pub data TimeOfDay { minute: MinuteOfDay, weekday: Weekday? = none }

// Without a day, every day is alike, and Monday stands for them all.
pub fn TimeOfDay.minute_of_week(self) -> MinuteOfWeek { (@weekday else 0) * day + @minute }

pub TimeOfDay is Shown {
  fn text(self) -> Text {
    clock = clock_text(@minute)
    if @weekday is some(weekday) { "{weekday_names[weekday]} {clock}" } else { clock }
  }
}

pub TimeOfDay is FromText {
  misfit = "must be a time of day, from 00:00 to 23:59, after any day, such as Fri"

  fn read(text: Str) -> TimeOfDay? {
    (weekday, some(clock)) = text.cut(' ') else return TimeOfDay { minute: try read_clock(text) }
    TimeOfDay { minute: try read_clock(clock), weekday: try read_weekday(weekday) }
  }
}

// The days from `first` forward to `last`, which may run past Sunday.
pub data Days { first: Weekday, last: Weekday }

fn Days.text(self) -> Text {
  (first, last) = (weekday_names[@first], weekday_names[@last])
  if @first == @last { first } else { "{first}-{last}" }
}

// Reads "Sat" or "Mon-Fri".
fn read_days(text: Str) -> Days? {
  (from, until) = text.cut('-')
  first = try read_weekday(from)
  last = try read_weekday(until else from)
  if until is not none and last == first { none } else { Days { first, last } }
}

type PeriodLength = Int where 1 <= it <= day

// A part of a day, which may run past midnight. It includes its start, and not its end. It starts
// on each of its days, or every day if it has none.
pub data Period { start: MinuteOfDay, length: PeriodLength, days: Days? = none }
  where length < day or start == 0

pub Period is Shown {
  fn text(self) -> Text {
    end = @start + @length
    hours = "{clock_text(@start)}-{clock_text(if end > day { end - day } else { end })}"
    if @days is some(days) { "{days.text()} {hours}" } else { hours }
  }
}

// Reads "18:00-05:00" or "Sat 8:00-12:00" on the 24-hour clock.
pub fn Period.read(text: Str) -> Period? {
  (days, some(hours)) = text.cut(' ') else return read_hours(text)
  Period { ..try read_hours(hours), days: try read_days(days) }
}

// Whoever writes 8:00-5:00 most likely means five in the afternoon, and not all night.
fn looks_like_12_hour(text: Str) -> Bool {
  (_, some(end)) = text.cut_last('-') else return false
  end.size == "H:MM".size
    and Period.read(text) is some(period)
    and period.start < 13 * 60
    and period.start + period.length > day
}

pub type PeriodText = Text
  where not looks_like_12_hour(it),
    "looks like 12-hour times, but times are on the 24-hour clock (write 8:00-17:00 for a day's hours, or 8:00-05:00 for hours that do run past midnight)"

// Every file's periods are read through PeriodText, whatever its format.
pub Period is StandIn {
  rejection = "must be two different times of day, such as 18:00-05:00 or 00:00-24:00, after any days, such as Sat or Mon-Fri"

  fn stand_in(self) -> PeriodText { "{self}" }
  fn from_stand_in(take text: PeriodText) -> Period? { Period.read(text) }
}

fn read_hours(text: Str) -> Period? {
  (from, some(until)) = text.cut('-') else return none
  start = try read_clock(from)
  end = try read_minutes(until)
  if end > day { return none }
  Period { start, length: try PeriodLength.of(end - start + if end < start { day } else { 0 }) }
}

pub fn Period.every_day(self) -> Period {
  // A time that it leaves out is outside the period, whichever day of the week it really is.
  claim every time: Time {
    every weekday: Weekday {
      if is_during(self, time + weekday * day) { is_during(result, time) }
    }
  }

  Period { ..self, days: none }
}

// How often some hours repeat.
pub table Cycle | length: Size {
  daily         | day
  weekly        | week
}

pub fn Cycle.of(hours: [Period]) -> Cycle {
  if hours.all(period => period.days is none) { :daily } else { :weekly }
}

// How far into the day or the week this time is.
pub fn Cycle.minute(self, time: Time) -> MinuteOfWeek {
  match self {
    :daily => time % day
    :weekly => time % week
  }
}

// The same for a proof, whose times have no bounds.
pub spec fn minute_in(cycle: Cycle, time: Int) -> Int {
  match cycle {
    :daily => time.floor_mod(day)
    :weekly => time.floor_mod(week)
  }
}

spec fn is_on(period: Period, weekday: Int) -> Bool {
  Days { first, last } = period.days else return true
  if first <= last { first <= weekday <= last } else { weekday >= first or weekday <= last }
}

// The time is in the period as it began today, or as it began yesterday.
spec fn is_during(period: Period, time: Int) -> Bool {
  (period.start <= time % day < period.start + period.length and is_on(period, time / day % 7))
    or (time % day + day < period.start + period.length and is_on(period, (time / day + 6) % 7))
}

pub spec fn is_within(hours: [Period], time: Int) -> Bool {
  any period in hours { is_during(period, time) }
}

// Whole cycles make no difference.
pub proof fn hours_repeat(hours: [Period], time: Int, other: Int) {
  require time >= 0, other >= 0
  require minute_in(Cycle.of(hours), time) == minute_in(Cycle.of(hours), other)
  claim is_within(hours, time) == is_within(hours, other)
}

// How many days it is from the day of this time to one on which the period starts.
fn Period.days_to_go(self, time: Int) -> Weekday {
  Days { first, last } = @days else return 0
  since_first = (time.floor_div(day) - first).floor_mod(7)
  if since_first <= (last - first).floor_mod(7) { 0 } else { 7 - since_first }
}

pub fn Period.covers(self, time: Time) -> Bool {
  (time - @start).floor_mod(day) < @length and @days_to_go(time - @start) == 0
}

fn Period.until_next_start(self, time: Time) -> MinuteOfWeek {
  claim if not is_during(self, time) {
    is_during(self, time + result)
      and every sooner in time..time + result { not is_during(self, sooner) }
  }

  now = time % week
  wait = (@start - now).floor_mod(day)
  wait + @days_to_go(now + wait) * day
}

pub fn covers(hours: [Period], time: Time) -> Bool {
  claim result == is_within(hours, time)

  hours.any(period => period.covers(time))
}

// How long it is until one of these periods is in force, which is 0 if one is now.
pub fn until_start(hours: [Period], time: Time) -> MinuteOfWeek? {
  claim (result is none) == hours.is_empty()
  claim if result is some(wait) { is_within(hours, time + wait) }
  claim if result is some(wait) {
    every sooner in time..time + wait { not is_within(hours, sooner) }
  }

  if covers(hours, time) { return 0 }
  next = try hours.min_by(period => period.until_next_start(time))
  next.until_next_start(time)
}

// How long it is until none of these periods is in force. It's none if they fill the whole week.
pub fn until_end(hours: [Period], time: Time) -> MinuteOfWeek? {
  claim (result is none) == every later in time..time + week { is_within(hours, later) }
  claim if result is some(wait) {
    not is_within(hours, time + wait)
      and every sooner in time..time + wait { is_within(hours, sooner) }
  }

  cycle = Cycle.of(hours)
  for wait in 0..cycle.length {
    if not covers(hours, time + wait) { return wait }
  }

  prove every later in time..time + week { is_within(hours, later) } by {
    hours_repeat(hours, later, time + minute_in(cycle, later - time))
  }

  none
}
