// The duty clock, which tracks how much of each limit a driver has used.
import ./units { Minutes, Stay }

pub data WeeklyLimit {
  on_duty: Minutes,         // the most driving, working and waiting by the end of any drive
  restart_length: Minutes,  // the stop that gives the whole week back
}

pub data Limits {
  driving: Minutes,  // the most driving in a shift
  shift: Minutes,    // how long after a shift begins its driving has to end
  driving_between_breaks: Minutes,
  break_length: Minutes,
  rest_length: Minutes,  // the stop that ends a shift
  weekly: WeeklyLimit? = none,
}
  where 1 <= break_length <= rest_length,
    if weekly is some(limit) { rest_length <= limit.restart_length } else { true }

pub fn Limits.is_restart(self, stay: Int) -> Bool {
  @weekly is some(limit) and stay >= limit.restart_length
}

// The length of the stop that resets every clock.
pub fn Limits.longest_stop(self) -> Minutes { @weekly?.restart_length else @rest_length }

// A shift begins with the first minute on duty, so a rested driver has only `weekly` on the clock.
pub data Duty { shift: Int = 0, driving: Int = 0, driving_since_break: Int = 0, weekly: Int = 0 }
  where 0 <= driving_since_break <= driving <= shift, weekly >= 0

pub fn Duty.after_driving(self, minutes: Minutes) -> Duty {
  Duty {
    shift: @shift + minutes,
    driving: @driving + minutes,
    driving_since_break: @driving_since_break + minutes,
    weekly: @weekly + minutes,
  }
}

// Waiting and working at a dock use up the shift and the week, and are never a break.
pub fn Duty.after_dock(self, waiting: Minutes, working: Minutes) -> Duty {
  Duty { ..self, shift: @shift + waiting + working, weekly: @weekly + waiting + working }
}

pub fn Duty.after_parking(self, minutes: Stay, limits: Limits) -> Duty {
  // With no weekly limit the week isn't carried on, so that it never tells two trucks apart.
  weekly = if limits.weekly is none or limits.is_restart(minutes) { 0 } else { @weekly }
  if minutes >= limits.rest_length or @shift == 0 { return Duty { weekly } }
  Duty {
    shift: @shift + minutes,
    driving: @driving,
    driving_since_break: if minutes >= limits.break_length { 0 } else { @driving_since_break },
    weekly,
  }
}

// In a tie, the first of these is named.
pub table Limit          | title: Str {
  driving                | "driving limit"
  shift                  | "shift limit"
  driving_between_breaks | "limit between breaks"
  weekly                 | "weekly limit"
}

// The minutes that are left under a limit, which are negative once it has been passed. It's none
// if the driver has no such limit.
pub fn Duty.left(self, limit: Limit, limits: Limits) -> Int? {
  match limit {
    :driving => limits.driving - @driving
    :shift => limits.shift - @shift
    :driving_between_breaks => limits.driving_between_breaks - @driving_since_break
    :weekly => (try limits.weekly).on_duty - @weekly
  }
}

// The limit that would stop the driver first, and the minutes that are left under it.
pub fn Duty.tightest(self, limits: Limits) -> (Limit, Int) {
  claim @left(result.0, limits) == result.1
  claim every limit: Limit {
    if @left(limit, limits) is some(left) { result.1 <= left }
  }

  var tightest = (Limit.driving, limits.driving - @driving)
  for limit in Limit.all {
    if @left(limit, limits) is some(left) and left < tightest.1 { tightest = (limit, left) }
  }

  tightest
}

// The limit that's broken by a drive of this length that ends with this clock. Only driving breaks
// a limit, so a driver who is out of hours can still use a lot or a dock that's 0 minutes away.
pub fn Duty.broken_by(self, drive: Minutes, limits: Limits) -> Limit? {
  claim (result is none)
    == (drive == 0 or every limit: Limit {
      if @left(limit, limits) is some(left) { left >= 0 }
    })

  (limit, left) = @tightest(limits)
  if drive > 0 and left < 0 { limit } else { none }
}
