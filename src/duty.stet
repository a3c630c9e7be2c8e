// The duty clock, which tracks how much of each limit a driver has used.
import ./daily { Minutes, Stay }

pub data Limits {
  driving: Minutes,  // the most driving in a shift
  shift: Minutes,    // how long after a shift begins its driving has to end
  driving_between_breaks: Minutes,
  break_length: Minutes,
  rest_length: Minutes,  // the stop that ends a shift
} where 1 <= break_length <= rest_length

// A shift begins with the first minute on duty, so a rested driver's clock is all zeros.
pub data Duty { shift: Int = 0, driving: Int = 0, driving_since_break: Int = 0 }
  where 0 <= driving_since_break <= driving <= shift

pub fn Duty.after_driving(self, minutes: Minutes) -> Duty {
  Duty {
    shift: @shift + minutes,
    driving: @driving + minutes,
    driving_since_break: @driving_since_break + minutes,
  }
}

// Waiting and working at a dock use up the shift, and are never a break.
pub fn Duty.after_dock(self, waiting: Minutes, working: Minutes) -> Duty {
  Duty { ..self, shift: @shift + waiting + working }
}

pub fn Duty.after_parking(self, minutes: Stay, limits: Limits) -> Duty {
  if minutes >= limits.rest_length or @shift == 0 { return Duty {} }
  Duty {
    shift: @shift + minutes,
    driving: @driving,
    driving_since_break: if minutes >= limits.break_length { 0 } else { @driving_since_break },
  }
}

pub table Limit          | title: Str {
  driving                | "driving limit"
  shift                  | "shift limit"
  driving_between_breaks | "limit between breaks"
}

// The minutes that are left under a limit, which are negative once it has been passed.
pub fn Duty.left(self, limit: Limit, limits: Limits) -> Int {
  match limit {
    :driving => limits.driving - @driving
    :shift => limits.shift - @shift
    :driving_between_breaks => limits.driving_between_breaks - @driving_since_break
  }
}

// The limit that would stop the driver first.
pub fn Duty.tightest(self, limits: Limits) -> Limit {
  claim every limit: Limit { @left(result, limits) <= @left(limit, limits) }

  Limit.all.min_by(limit => @left(limit, limits)) else panic("there are three limits")
}

// The limit that's broken by a drive of this length that ends with this clock. Only driving breaks
// a limit, so a driver who is out of hours can still use a lot or a dock that's 0 minutes away.
pub fn Duty.broken_by(self, drive: Minutes, limits: Limits) -> Limit? {
  claim (result is none) == (drive == 0 or every limit: Limit { @left(limit, limits) >= 0 })

  limit = @tightest(limits)
  if drive > 0 and @left(limit, limits) < 0 { limit } else { none }
}
