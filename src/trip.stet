// What the driver asks for: a fixed route, the limits to keep, and when they can leave.
import ./daily { MinuteOfDay, Minutes, Period }
import ./duty { Duty, Limits }

pub data Dock {
  open: List<Period>,
  work: Minutes,       // It has to start while the dock is open, and may end later.
  max_wait: Minutes?,  // how long a truck may stand at the gate before the dock opens
} where open.size > 0

pub type Site = lot(full: List<Period>) | dock(Dock)

// `drive` is the time from the place before.
pub data Place { name: Text, drive: Minutes, site: Site }

// The route begins where the truck is parked, which is a lot that has room for it. It ends at a
// dock.
pub data Trip { departs: MinuteOfDay, limits: Limits, duty: Duty, route: List<Place> }
  where route.size >= 2, route[route.size - 1].site is :dock(_)
