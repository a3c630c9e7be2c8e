// Puts into words how much there is to spare as a truck pulls in at a stop.
import ./clock_proof { clock_allows, keeps_clock }
import ./duty { Limit, Limits }
import ./itinerary { Visit }
import ./periods { Period }
import ./safety
import ./time_text { length_text }
import ./trip { Place, Trip }
import ./units { Time }

pub type DrivingMargin =
  | within(limit: Limit, minutes: Int)
  | past(limit: Limit, minutes: Int)
  | none_left(Limit)  // The driver is out of hours, but didn't have to drive to get here.

pub DrivingMargin is Shown {
  fn text(self) -> Text {
    match self {
      :within(limit, minutes) => "{length_text(minutes)} to the {limit.title}"
      :past(limit, minutes) => "{length_text(minutes)} past the {limit.title}"
      :none_left(limit) => "none left under the {limit.title}"
    }
  }
}

// How much longer the driver could have driven, and which limit says so.
pub fn driving_margin(visit: Visit, limits: Limits) -> DrivingMargin {
  // It says "past" exactly when the drive to this place broke a limit.
  claim (result is :past(_, _)) == not clock_allows(visit, limits)

  (limit, left) = visit.duty_on_arrival().tightest(limits)
  if left >= 0 { return :within(limit, left) }
  if visit.driving == 0 { :none_left(limit) } else { :past(limit, -left) }
}

// A valid itinerary never says that the driver is past a limit.
pub proof fn valid_is_never_past(trip: Trip, visits: [Visit], at: Int) {
  require keeps_clock(trip, visits), safety.is_valid(trip, visits), 0 <= at < visits.size
  claim driving_margin(visits[at], trip.limits) is not :past(_, _)

  clock_proof.clock_decides(trip, visits)
}

// How long it is until the lot fills, or the dock opens or closes.
pub fn place_margin(visit: Visit, place: Place) -> Text {
  match place.site {
    :lot(full) => lot_margin(full, visit.arrives())
    :dock(_) if visit.waiting > 0 => "dock opens in {length_text(visit.waiting)}"
    :dock(dock) => {
      left = periods.until_end(dock.open, visit.arrives()) else return "dock is always open"
      "dock closes in {length_text(left)}"
    }
  }
}

fn lot_margin(full: [Period], now: Time) -> Text {
  left = periods.until_start(full, now) else return "no notes on this lot"
  if left == 0 { "lot is FULL" } else { "lot fills in {length_text(left)}" }
}
