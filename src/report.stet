// Writes both itineraries for the driver to read.
import printf
import unicode
import ./comparison { Comparison, Delay, NewPlan, OldPlan }
import ./itinerary { Fault, Itinerary }
import ./logbook { Activity, Entry, Logbook }
import ./margins
import ./time_text { length_text }
import ./trip { Trip }

pub fn text(trip: Trip, plans: Comparison) -> Text {
  old_part = "OLD PLAN\n{old_plan_text(trip, plans.old_plan)}"
  new_part = "NEW PLAN\n{new_plan_text(trip, plans.new_plan)}"
  delays = plans.delays(trip).map(delay => delay_line(trip, delay))
  "{old_part}\n{new_part}\n{verdict(plans)}\n{delays.join("")}"
}

fn name(trip: Trip, place: Size) -> Text { printf.replace_control_chars(trip.route[place].name) }

fn old_plan_text(trip: Trip, plan: OldPlan) -> Text {
  match plan {
    :valid(itinerary) => itinerary_text(trip, itinerary)
    :faulty(itinerary, place, fault) =>
      "NOT VALID: it {fault_text(fault, name(trip, place))}.\n{itinerary_text(trip, itinerary)}"
    :missing(:stranded(place)) => "None: it's stranded at {name(trip, place)}.\n"
    :missing(:broken(reason)) =>
      "None: the old planner went wrong: {printf.replace_control_chars(reason)}\n"
  }
}

fn fault_text(fault: Fault, place: Str) -> Text {
  match fault {
    :over_limit(limit) => "passes the {limit.title} on the way to {place}"
    :lot_is_full => "parks at {place} when that's listed as full"
    :parks_at_dock => "parks at {place}, which is a dock"
    :waits_too_long => "waits at {place} for longer than that dock allows"
  }
}

fn new_plan_text(trip: Trip, plan: NewPlan) -> Text {
  match plan {
    :found(itinerary) => itinerary_text(trip, itinerary)
    :unreachable(place) =>
      "None: no choice of stops gets to {name(trip, place)} within the limits and the hours.\n"
  }
}

fn itinerary_text(trip: Trip, itinerary: Itinerary) -> Text {
  logbook = Logbook.of(itinerary.visits)
  totals = Activity.all.map(activity => "{length_text(logbook.total(activity))} {activity.name}")
  last = itinerary.visits.size - 1
  work_starts = itinerary.visits[last].starts_work()
  lines = [
    "Arrives at {name(trip, last)} on {trip.time_text(itinerary.arrival())}."
      + " Work starts on {trip.time_text(work_starts)}.",
    "",
    log_table(trip, logbook),
    margin_table(trip, itinerary),
    "In all: {totals.join(" + ")} = {length_text(logbook.end - logbook.start)}\n",
  ]

  lines.join("\n")
}

fn log_table(trip: Trip, logbook: Logbook) -> Text {
  var rows: List<List<Text>> = [["From", "For", "Doing"]]
  for entry in logbook.entries {
    rows.push([
      trip.time_text(entry.start),
      length_text(entry.end - entry.start),
      doing(trip, entry),
    ])
  }

  unicode.format_table(rows, [:left, :right])
}

fn doing(trip: Trip, entry: Entry) -> Text {
  preposition = if entry.activity is :driving { "to" } else { "at" }
  line = "{entry.activity.name} {preposition} {name(trip, entry.place)}"
  is_restart = entry.activity is :resting and trip.limits.is_restart(entry.end - entry.start)
  if is_restart { "{line} (restart)" } else { line }
}

// The start has no row, since the truck doesn't have to get there.
fn margin_table(trip: Trip, itinerary: Itinerary) -> Text {
  var rows: List<List<Text>> = [["Stop", "Arrives", "Driving margin", "Margin at the stop"]]
  for at in 1..trip.route.size {
    (place, visit) = (trip.route[at], itinerary.visits[at])
    if place.site is :lot(_) and visit.resting == 0 { continue }
    rows.push([
      name(trip, at),
      trip.time_text(visit.arrives()),
      margins.driving_margin(visit, trip.limits).text(),
      margins.place_margin(visit, place),
    ])
  }

  unicode.format_table(rows, [])
}

fn verdict(plans: Comparison) -> Text {
  :found(ours) = plans.new_plan else return "There's no valid itinerary for this trip."
  :valid(theirs) = plans.old_plan else return "Only the new plan is valid."
  saved = theirs.arrival() - ours.arrival()
  if saved == 0 { return "Both plans are valid, and arrive at the same time." }
  "Both plans are valid. The new one arrives {length_text(saved)} earlier."
}

fn delay_line(trip: Trip, delay: Delay) -> Text {
  "The new plan starts work at {name(trip, delay.place)} {length_text(delay.minutes)}"
    + " later than the old one.\n"
}
