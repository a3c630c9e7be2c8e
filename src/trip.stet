// What the driver asks for: a fixed route, the limits to keep, and when they can leave.
import ./duty { Duty, Limits }
import ./periods { Cycle, Period }
import ./time_text { TimeOfDay }
import ./units { MinuteOfWeek, Minutes, Time, day }

pub data Dock {
  open: List<Period>,
  work: Minutes,       // It has to start while the dock is open, and may end later.
  max_wait: Minutes?,  // how long a truck may stand at the gate before the dock opens
} where open.size > 0

pub type Site = lot(full: List<Period>) | dock(Dock)

// `drive` is the time from the place before.
pub data Place { name: Text, drive: Minutes, site: Site }

// How often the place's hours repeat.
pub fn Place.cycle(self) -> Cycle {
  match @site {
    :lot(full) => Cycle.of(full)
    :dock(dock) => Cycle.of(dock.open)
  }
}

// The route begins where the truck is parked, which is a lot that has room for it. It ends at a
// dock.
pub data Trip {
  departs: MinuteOfWeek,
  has_weekday: Bool = false,  // whether the driver said which day that is
  sleep_in: Bool = false,     // whether to spend the wait at the last dock parked instead
  limits: Limits,
  duty: Duty,
  route: List<Place>,
}
  where route.size >= 2,
    route[route.size - 1].site is :dock(_),
    route[0].drive == 0 and route[0].site is :lot(full) and full.is_empty()

// How often all of the hours on the route repeat.
pub fn Trip.cycle(self) -> Cycle {
  if @route.all(place => place.cycle() is :daily) { :daily } else { :weekly }
}

// As in "day 3 06:00" or "day 3 Sun 06:00". The trip begins on day 1.
pub fn Trip.time_text(self, time: Time) -> Text {
  weekday = if @has_weekday { time / day % 7 } else { none }
  "day {time / day - @departs / day + 1} {TimeOfDay { minute: time % day, weekday }}"
}
