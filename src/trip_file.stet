// Reads a trip from its JSON file.
import json { Json }
import ./daily { Length, Period, TimeOfDay }
import ./duty { Duty, Limits }
import ./lot_notes { LotNotes, lot_key }
import ./trip { Dock, Place, Trip }

type Name = Text where not it.is_blank(), "can't be blank"
type OpenHours = List<Period> where it.size > 0, "needs at least one period"

type Route = List<PlaceEntry>
  where it.size > 0 and it[it.size - 1] is :dock(_), "must end at a dock"

data TripFile {
  start: Name,
  departs: TimeOfDay,
  limits: LimitsEntry,
  used: UsedEntry?,
  route: Route,
}

data LimitsEntry {
  driving: Length,
  shift: Length,
  driving_between_breaks: Length,
  break_length: Length,
  rest_length: Length,
}
  where 1 <= break_length.minutes <= rest_length.minutes,
    "break_length must be from 0:01 to rest_length"

data UsedEntry { shift: Length, driving: Length, driving_since_break: Length }
  where driving_since_break.minutes <= driving.minutes <= shift.minutes,
    "driving must be from driving_since_break to shift"

type PlaceEntry = lot(LotEntry) | dock(DockEntry)

data LotEntry { name: Name, drive: Length }
data DockEntry { name: Name, drive: Length, open: OpenHours, work: Length, max_wait: Length? }

TripFile is Json
PlaceEntry is Json { tag = :member("type") }

fn LimitsEntry.limits(self) -> Limits {
  Limits {
    driving: @driving.minutes,
    shift: @shift.minutes,
    driving_between_breaks: @driving_between_breaks.minutes,
    break_length: @break_length.minutes,
    rest_length: @rest_length.minutes,
  }
}

fn UsedEntry.duty(self) -> Duty {
  Duty {
    shift: @shift.minutes,
    driving: @driving.minutes,
    driving_since_break: @driving_since_break.minutes,
  }
}

fn PlaceEntry.place(self, notes: LotNotes) -> Place {
  match self {
    :lot(LotEntry { name, drive }) => Place {
      name,
      drive: drive.minutes,
      site: :lot(notes.full_hours(name)),
    }
    :dock(DockEntry { name, drive, open, work, max_wait }) => {
      dock = Dock { open, work: work.minutes, max_wait: max_wait?.minutes }
      Place { name, drive: drive.minutes, site: :dock(dock) }
    }
  }
}

// An unknown field is refused, so that a misspelled one can't quietly drop a limit.
pub fn parse(bytes: [u8], notes: LotNotes) -> Trip {
  // Each lot ahead is full in just the periods that the notes list under its name.
  claim if succeeds {
    every place in result.route[1..] {
      if place.site is :lot(full) {
        every period: Period { full.has(period) == notes.lists(lot_key(place.name), period) }
      }
    }
  }

  file = json.decode_strict<TripFile>(bytes)

  // The truck already has its space at the start, whatever the notes say.
  start = Place { name: file.start, drive: 0, site: :lot([]) }
  Trip {
    departs: file.departs.minute,
    limits: file.limits.limits(),
    duty: file.used.map(used => used.duty()) else Duty {},
    route: [start] + file.route.map(entry => entry.place(notes)),
  }
}
