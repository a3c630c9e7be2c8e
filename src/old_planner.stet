// Asks the old planner, python/last_lot.py, where it would stop. old_planner.py answers the port.
import glue
import ./daily { Stay }
import ./trip { Trip }

// A place on the route and the minutes to park there. Nothing about them has been checked.
pub data OldStop { place: Int, minutes: Int }

// From this place on the route, the old planner couldn't get to another lot or to the end.
pub data Stranded { place: Int }

pub port OldPlanner {
  stops(trip: Trip) readonly -> List<OldStop> fails Stranded | glue.LibraryError
}

// The old planner has no itinerary to give, or it went wrong.
pub type NoOldPlan = stranded(place: Size) | broken(reason: Text)

// How long the old planner parks at each place on the route.
pub fn old_rests(trip: Trip) -> List<Stay> {
  claim if succeeds { result.size == trip.route.size }

  stops = OldPlanner.stops(trip) catch e {
    fail match e {
      Stranded(stranded) if 0 <= stranded.place < trip.route.size =>
        NoOldPlan.stranded(stranded.place)
      Stranded(_) => NoOldPlan.broken("it's stranded at a place that isn't on the route")
      glue.LibraryError(error) => NoOldPlan.broken("{error.message}")
    }
  }

  var rests: List<Stay> = List.filled(trip.route.size, 0), previous = -1
  for OldStop { place, minutes } in stops {
    if not previous < place < rests.size {
      fail NoOldPlan.broken("its stops aren't in order along the route")
    }

    rests[place] = Stay.of(minutes) else fail NoOldPlan.broken("it stops for {minutes} minutes")
    previous = place
  }

  rests
}
