// Reads a trip from its JSON file.
import json { Json }
import ./duty { Duty, Limits, WeeklyLimit }
import ./lot_names { lot_key }
import ./lot_notes { LotNotes, counts_as }
import ./periods { Period }
import ./time_text { Length, TimeOfDay }
import ./trip { Dock, Place, Trip }
import ./units { Minutes }

type Name = Text where not it.is_blank(), "can't be blank"
type OpenHours = List<Period> where it.size > 0, "needs at least one period"

type Route = List<PlaceEntry>
  where it.size > 0 and it[it.size - 1] is :dock(_), "must end at a dock"

data TripFile {
  start: Name,
  departs: TimeOfDay,
  sleep_in: Bool = false,
  limits: LimitsEntry,
  used: UsedEntry?,
  route: Route,
}
  where used?.weekly is none or limits.weekly is not none, "used.weekly needs limits.weekly",
    departs.weekday is not none or not route.any(entry => entry.has_days()),
    "departs needs a day, as in Fri 09:45, since a dock's hours have days"

data LimitsEntry {
  driving: Length,
  shift: Length,
  driving_between_breaks: Length,
  break_length: Length,
  rest_length: Length,
  weekly: Length?,
  restart_length: Length?,
}
  where 1 <= break_length.minutes <= rest_length.minutes,
    "break_length must be from 0:01 to rest_length",
    (weekly is none) == (restart_length is none), "give both weekly and restart_length, or neither",
    is_in_order(rest_length, restart_length), "restart_length must be at least rest_length"

// `UsedEntry.duty` says which of these are needed.
data UsedEntry { shift: Length?, driving: Length?, driving_since_break: Length?, weekly: Length? }
  where is_in_order(driving_since_break, driving) and is_in_order(driving, shift),
    "driving must be from driving_since_break to shift",
    is_in_order(driving, weekly), "weekly must be at least driving"

// The first is no longer than the second, if both are given.
fn is_in_order(first: Length?, second: Length?) -> Bool {
  (some(shorter), some(longer)) = (first, second) else return true
  shorter.minutes <= longer.minutes
}

type PlaceEntry = lot(LotEntry) | dock(DockEntry)

data LotEntry { name: Name, drive: Length }
data DockEntry { name: Name, drive: Length, open: OpenHours, work: Length, max_wait: Length? }

TripFile is Json
PlaceEntry is Json { tag = :member("type") }

fn LimitsEntry.limits(self) -> Limits {
  Limits {
    driving: @driving.minutes,
    shift: @shift.minutes,
    driving_between_breaks: @driving_between_breaks.minutes,
    break_length: @break_length.minutes,
    rest_length: @rest_length.minutes,
    weekly: @weekly_limit(),
  }
}

fn LimitsEntry.weekly_limit(self) -> WeeklyLimit? {
  WeeklyLimit { on_duty: try @weekly?.minutes, restart_length: try @restart_length?.minutes }
}

pub data MissingFromUsed { field: Text }

// It's worded as the JSON reader words any other field that's missing.
pub MissingFromUsed is Shown {
  fn text(self) -> Text { "\"used.{@field}\": is needed" }
}

fn needed(length: Length?, field: Str) -> Minutes {
  length?.minutes else fail MissingFromUsed { field }
}

fn UsedEntry.duty(self, limits: Limits) -> Duty {
  weekly = if limits.weekly is none { 0 } else { needed(@weekly, "weekly") }

  // A rested driver may give the week alone.
  if self is UsedEntry { shift: none, driving: none, driving_since_break: none, weekly: some(_) } {
    return Duty { weekly }
  }

  Duty {
    shift: needed(@shift, "shift"),
    driving: needed(@driving, "driving"),
    driving_since_break: needed(@driving_since_break, "driving_since_break"),
    weekly,
  }
}

fn PlaceEntry.has_days(self) -> Bool {
  self is :dock(dock) and dock.open.any(period => period.days is not none)
}

fn PlaceEntry.place(self, notes: LotNotes, has_weekday: Bool) -> Place {
  match self {
    :lot(LotEntry { name, drive }) => {
      // A driver who doesn't give a day could get there on any.
      noted = notes.full_hours(name)
      full = if has_weekday { noted } else { noted.map(period => period.every_day()) }
      Place { name, drive: drive.minutes, site: :lot(full) }
    }
    :dock(DockEntry { name, drive, open, work, max_wait }) => {
      dock = Dock { open, work: work.minutes, max_wait: max_wait?.minutes }
      Place { name, drive: drive.minutes, site: :dock(dock) }
    }
  }
}

// An unknown field is refused, so that a misspelled one can't quietly drop a limit.
pub fn parse(bytes: [u8], notes: LotNotes) -> Trip {
  // Each lot ahead is full in just the periods that the notes list under its name.
  claim if succeeds {
    every place in result.route[1..] {
      if place.site is :lot(full) {
        every period: Period {
          full.has(period) == any noted: Period {
            notes.lists(lot_key(place.name), noted) and counts_as(noted, period, result.has_weekday)
          }
        }
      }
    }
  }

  // A trip with no day is never planned by hours that depend on the day.
  claim if succeeds and not result.has_weekday {
    every place in result.route { place.cycle() is :daily }
  }

  file = json.decode_strict<TripFile>(bytes)

  // The truck already has its space at the start, whatever the notes say.
  start = Place { name: file.start, drive: 0, site: :lot([]) }
  limits = file.limits.limits()
  has_weekday = file.departs.weekday is not none
  Trip {
    departs: file.departs.minute_of_week(),
    has_weekday,
    sleep_in: file.sleep_in,
    limits,
    duty: file.used.map(used => used.duty(limits)) else Duty {},
    route: [start] + file.route.map(entry => entry.place(notes, has_weekday)),
  }
}
