// The arithmetic of hours that repeat every day or every week, such as a dock's or a full lot's.
part period_text

import ./units { MinuteOfDay, MinuteOfWeek, Time, Weekday, day, week }

// The days from `first` forward to `last`, which may run past Sunday.
pub data Days { first: Weekday, last: Weekday }

type PeriodLength = Int where 1 <= it <= day

// A part of a day, which may run past midnight. It includes its start, and not its end. It starts
// on each of its days, or every day if it has none.
pub data Period { start: MinuteOfDay, length: PeriodLength, days: Days? = none }
  where length < day or start == 0

pub fn Period.every_day(self) -> Period {
  // A time that it leaves out is outside the period, whichever day of the week it really is.
  claim every time: Time {
    every weekday: Weekday {
      if is_during(self, time + weekday * day) { is_during(result, time) }
    }
  }

  Period { ..self, days: none }
}

// How often some hours repeat.
pub table Cycle | length: Size {
  daily         | day
  weekly        | week
}

pub fn Cycle.of(hours: [Period]) -> Cycle {
  if hours.all(period => period.days is none) { :daily } else { :weekly }
}

// How far into the day or the week this time is.
pub fn Cycle.minute(self, time: Time) -> MinuteOfWeek {
  match self {
    :daily => time % day
    :weekly => time % week
  }
}

// The same for a proof, whose times have no bounds.
pub spec fn minute_in(cycle: Cycle, time: Int) -> Int {
  match cycle {
    :daily => time.floor_mod(day)
    :weekly => time.floor_mod(week)
  }
}

spec fn is_on(period: Period, weekday: Int) -> Bool {
  Days { first, last } = period.days else return true
  if first <= last { first <= weekday <= last } else { weekday >= first or weekday <= last }
}

// The time is in the period as it began today, or as it began yesterday.
spec fn is_during(period: Period, time: Int) -> Bool {
  (period.start <= time % day < period.start + period.length and is_on(period, time / day % 7))
    or (time % day + day < period.start + period.length and is_on(period, (time / day + 6) % 7))
}

pub spec fn is_within(hours: [Period], time: Int) -> Bool {
  any period in hours { is_during(period, time) }
}

// Whole cycles make no difference.
pub proof fn hours_repeat(hours: [Period], time: Int, other: Int) {
  require time >= 0, other >= 0
  require minute_in(Cycle.of(hours), time) == minute_in(Cycle.of(hours), other)
  claim is_within(hours, time) == is_within(hours, other)
}

// How many days it is from the day of this time to one on which the period starts.
fn Period.days_to_go(self, time: Int) -> Weekday {
  Days { first, last } = @days else return 0
  since_first = (time.floor_div(day) - first).floor_mod(7)
  if since_first <= (last - first).floor_mod(7) { 0 } else { 7 - since_first }
}

pub fn Period.covers(self, time: Time) -> Bool {
  (time - @start).floor_mod(day) < @length and @days_to_go(time - @start) == 0
}

fn Period.until_next_start(self, time: Time) -> MinuteOfWeek {
  claim if not is_during(self, time) {
    is_during(self, time + result)
      and every sooner in time..time + result { not is_during(self, sooner) }
  }

  now = time % week
  wait = (@start - now).floor_mod(day)
  wait + @days_to_go(now + wait) * day
}

pub fn covers(hours: [Period], time: Time) -> Bool {
  claim result == is_within(hours, time)

  hours.any(period => period.covers(time))
}

// How long it is until one of these periods is in force, which is 0 if one is now.
pub fn until_start(hours: [Period], time: Time) -> MinuteOfWeek? {
  claim (result is none) == hours.is_empty()
  claim if result is some(wait) { is_within(hours, time + wait) }
  claim if result is some(wait) {
    every sooner in time..time + wait { not is_within(hours, sooner) }
  }

  if covers(hours, time) { return 0 }
  next = try hours.min_by(period => period.until_next_start(time))
  next.until_next_start(time)
}

// How long it is until none of these periods is in force. It's none if they fill the whole week.
pub fn until_end(hours: [Period], time: Time) -> MinuteOfWeek? {
  claim (result is none) == every later in time..time + week { is_within(hours, later) }
  claim if result is some(wait) {
    not is_within(hours, time + wait)
      and every sooner in time..time + wait { is_within(hours, sooner) }
  }

  cycle = Cycle.of(hours)
  for wait in 0..cycle.length {
    if not covers(hours, time + wait) { return wait }
  }

  prove every later in time..time + week { is_within(hours, later) } by {
    hours_repeat(hours, later, time + minute_in(cycle, later - time))
  }

  none
}
