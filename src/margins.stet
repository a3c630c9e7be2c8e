// Puts into words how much there is to spare as a truck pulls in at a stop.
import ./daily { Period, Time, length_text }
import ./duty { Limits }
import ./itinerary { Visit }
import ./trip { Place }

// How much longer the driver could have driven, and which limit says so.
pub fn driving_margin(visit: Visit, limits: Limits) -> Text {
  duty = visit.duty_on_arrival()
  limit = duty.tightest(limits)
  left = duty.left(limit, limits)
  "{length_text(left.abs())} {if left < 0 { "past" } else { "to" }} the {limit.title}"
}

// How long it is until the lot fills, or the dock opens or closes.
pub fn place_margin(visit: Visit, place: Place) -> Text {
  match place.site {
    :lot(full) => lot_margin(full, visit.arrives())
    :dock(_) if visit.waiting > 0 => "dock opens in {length_text(visit.waiting)}"
    :dock(dock) => {
      left = daily.until_end(dock.open, visit.arrives()) else return "dock is always open"
      "dock closes in {length_text(left)}"
    }
  }
}

fn lot_margin(full: [Period], now: Time) -> Text {
  left = daily.until_start(full, now) else return "no notes on this lot"
  if left == 0 { "lot is FULL" } else { "lot fills in {length_text(left)}" }
}
