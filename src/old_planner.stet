// Asks the old planner, python/last_lot.py, where it would stop. old_planner.py answers the port.
import glue
import tasks
import ./trip { Trip }
import ./units { Stay }

// A place on the route and the minutes to park there. Nothing about them has been checked.
pub data OldStop { place: Int, minutes: Int }

// It's stranded at a place on the route if it can't get from there to another lot or to the end.
pub type OldAnswer = stops(List<OldStop>) | stranded(place: Int)

pub port OldPlanner {
  stops(trip: Trip) readonly within 10s -> ok(OldAnswer) | failed(glue.LibraryError)
}

// The old planner has no itinerary to give, or it went wrong.
pub type NoOldPlan = stranded(place: Size) | broken(reason: Text)

// The call panics if Python exits, or if its answer doesn't fit the types above. Isolating it keeps
// that from costing the driver the new plan.
fn ask(trip: Trip) -> OldAnswer {
  crashed = NoOldPlan.broken("it crashed, or its answer couldn't be read")
  reply = tasks.isolated(() => OldPlanner.stops(trip)) catch tasks.StopReport(_) { fail crashed }
  match reply {
    :ok(answer) => answer
    :failed(error) => fail NoOldPlan.broken("{error.message}")
    :malformed => fail crashed
    :timed_out | :canceled => fail NoOldPlan.broken("it didn't answer in time")
  }
}

// How long the old planner parks at each place on the route.
pub fn old_stays(trip: Trip) -> List<Stay> {
  claim if succeeds { result.size == trip.route.size }

  stops = match ask(trip) {
    :stops(stops) => stops
    :stranded(place) if 0 <= place < trip.route.size => fail NoOldPlan.stranded(place)
    :stranded(_) => fail NoOldPlan.broken("it's stranded at a place that isn't on the route")
  }

  var stays: List<Stay> = List.filled(trip.route.size, 0), previous = -1
  for OldStop { place, minutes } in stops {
    if not previous < place < stays.size {
      fail NoOldPlan.broken("its stops aren't in order along the route")
    }

    stays[place] = Stay.of(minutes) else fail NoOldPlan.broken("it stops for {minutes} minutes")
    previous = place
  }

  stays
}
