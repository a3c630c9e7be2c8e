// The units of time that the program counts in. All of them but Weekday are whole minutes.

pub const day = 24 * 60
pub const week = 7 * day

// A point in a trip, counted from the start of the Monday of the week in which it begins.
pub type Time = Int where it >= 0

pub type MinuteOfDay = Int where 0 <= it < day
pub type MinuteOfWeek = Int where 0 <= it < week

// A length of time that the user gave. The longest is 9999:59.
pub type Minutes = Int where 0 <= it < 10_000 * 60

// How long a truck stays parked, whether that's a rest, a break or no time at all. It may be up to
// a week more than the longest rest or restart.
pub type Stay = Int where 0 <= it < stay_limit

pub const stay_limit = 10_000 * 60 + week

// Monday is 0.
pub type Weekday = Int where 0 <= it < 7
