// Reads and prints periods, as they're written in the files.
part of periods

import ./time_text { clock_text, read_clock, read_minutes, read_weekday, weekday_names }

fn Days.text(self) -> Text {
  (first, last) = (weekday_names[@first], weekday_names[@last])
  if @first == @last { first } else { "{first}-{last}" }
}

// Reads "Sat" or "Mon-Fri".
fn read_days(text: Str) -> Days? {
  (from, until) = text.cut('-')
  first = try read_weekday(from)
  last = try read_weekday(until else from)
  if until is not none and last == first { none } else { Days { first, last } }
}

pub Period is Shown {
  fn text(self) -> Text {
    end = @start + @length
    hours = "{clock_text(@start)}-{clock_text(if end > day { end - day } else { end })}"
    if @days is some(days) { "{days.text()} {hours}" } else { hours }
  }
}

fn read_hours(text: Str) -> Period? {
  (from, some(until)) = text.cut('-') else return none
  start = try read_clock(from)
  end = try read_minutes(until)
  if end > day { return none }
  Period { start, length: try PeriodLength.of(end - start + if end < start { day } else { 0 }) }
}

// Reads "18:00-05:00" or "Sat 8:00-12:00". It takes "8:00-5:00" as all night, though no file may
// hold that. Refusing it is left to PeriodText, since `looks_like_period` has to recognize it.
pub fn Period.read_as_24_hour(text: Str) -> Period? {
  (days, some(hours)) = text.cut(' ') else return read_hours(text)
  Period { ..try read_hours(hours), days: try read_days(days) }
}

// It's written as a period, even if a file would be refused for its 12-hour times. The check for a
// period in the wrong column of the notes relies on that, or it would ignore "4:00-2:00" there.
pub fn looks_like_period(text: Str) -> Bool { Period.read_as_24_hour(text) is not none }

// Whoever writes 8:00-5:00 most likely means five in the afternoon, and not all night.
fn looks_like_12_hour(text: Str) -> Bool {
  (_, some(end)) = text.cut_last('-') else return false
  end.size == "H:MM".size
    and Period.read_as_24_hour(text) is some(period)
    and period.start < 13 * 60
    and period.start + period.length > day
}

pub type PeriodText = Text
  where not looks_like_12_hour(it),
    "looks like 12-hour times, but times are on the 24-hour clock (write 8:00-17:00 for a day's hours, or 8:00-05:00 for hours that do run past midnight)"

// Every file's periods are read through PeriodText, whatever its format.
pub Period is StandIn {
  rejection = "must be two different times of day, such as 18:00-05:00 or 00:00-24:00, after any days, such as Sat or Mon-Fri"

  fn stand_in(self) -> PeriodText { "{self}" }
  fn from_stand_in(take text: PeriodText) -> Period? { Period.read_as_24_hour(text) }
}
