// Runs both planners, and judges what each proposes by the same rules. Neither is trusted.
import ./clock_proof { keeps_clock }
import ./itinerary { Fault, Itinerary }
import ./moves
import ./old_planner { NoOldPlan }
import ./safety { is_valid, last_arrival, last_work_start, work_start }
import ./search
import ./sleep_in
import ./trip { Trip }
import ./units { Stay, Time }

pub type OldPlan =
  | valid(Itinerary)
  | faulty(itinerary: Itinerary, place: Size, fault: Fault)
  | missing(NoOldPlan)

pub type NewPlan = found(Itinerary) | unreachable(place: Size)

pub data Comparison { old_plan: OldPlan, new_plan: NewPlan }

pub fn compare(trip: Trip) -> Comparison {
  // The new itinerary keeps every rule.
  claim if result.new_plan is :found(itinerary) { is_valid(trip, itinerary.visits) }

  // If any itinerary keeps them there's a new one. Unless the driver sleeps in, none is better.
  claim if not trip.sleep_in or result.new_plan is :unreachable(_) {
    is_best(trip, result.new_plan)
  }

  // A driver who sleeps in starts from the plan that's given to one who doesn't, and reaches the
  // last gate as late as the rules allow. No dock's work moves.
  claim if trip.sleep_in and result.new_plan is :found(ours) {
    break_tie(trip, find_new_plan(trip), result.old_plan) is :found(earliest)
      and sleep_in.is_latest(trip, earliest.visits, ours.visits, result.old_plan.deadline())
  } else {
    result.new_plan == break_tie(trip, find_new_plan(trip), result.old_plan)
  }

  // The old one is called valid exactly when it keeps them too.
  claim if result.old_plan is :valid(itinerary) { is_valid(trip, itinerary.visits) }
  claim if result.old_plan is :faulty(itinerary, _, _) { not is_valid(trip, itinerary.visits) }

  // If it does, there's a new one that's no later at the last dock's gate, or in starting the work.
  claim if result.old_plan is :valid(theirs) {
    result.new_plan is :found(ours) and is_no_later(ours, theirs)
  }

  // Before any sleeping in, a dock is only served later than that to arrive earlier or save a stop.
  claim if not trip.sleep_in and result.old_plan is :valid(theirs) {
    result.new_plan is :found(ours)
      and (rank(ours) < rank(theirs)
        or every delay: Delay { not is_served_later(trip, ours, theirs, delay) })
  }

  // A valid one's duty clock is right, and the margins that are printed come from that.
  claim if result.new_plan is :found(itinerary) { keeps_clock(trip, itinerary.visits) }
  claim if result.old_plan is :valid(itinerary) { keeps_clock(trip, itinerary.visits) }

  old_plan = judge_old_plan(trip)
  var new_plan = break_tie(trip, find_new_plan(trip), old_plan)
  if trip.sleep_in and new_plan is :found(earliest) {
    new_plan = :found(sleep_in.later_plan(trip, earliest, old_plan.deadline()))
  }

  Comparison { old_plan, new_plan }
}

// The new plan never arrives later than a valid old one, even if the driver would rather sleep in.
fn OldPlan.deadline(self) -> Time? {
  claim match self {
    :valid(theirs) => result == last_arrival(theirs.visits)
    else => result is none
  }

  if self is :valid(itinerary) { itinerary.arrival() } else { none }
}

// `keeps_clock` holds for any itinerary that `Itinerary.follow` lays out, whatever its stays.
spec fn is_best(trip: Trip, plan: NewPlan) -> Bool {
  every other: Itinerary {
    if keeps_clock(trip, other.visits) and is_valid(trip, other.visits) {
      plan is :found(ours) and rank(ours) <= rank(other)
    }
  }
}

// The earlier arrival is the better, and then the one with fewer stops.
spec fn rank(itinerary: Itinerary) -> (Int, Int) {
  (last_arrival(itinerary.visits), itinerary.visits.count(visit => visit.resting > 0))
}

spec fn is_no_later(ours: Itinerary, theirs: Itinerary) -> Bool {
  last_arrival(ours.visits) <= last_arrival(theirs.visits)
    and last_work_start(ours.visits) <= last_work_start(theirs.visits)
}

fn judge_old_plan(trip: Trip) -> OldPlan {
  stays = old_planner.old_stays(trip) catch reason { return :missing(reason) }
  itinerary = Itinerary.follow(trip, stays)
  (place, fault) = itinerary.first_fault(trip) else return :valid(itinerary)
  :faulty(itinerary, place, fault)
}

fn find_new_plan(trip: Trip) -> NewPlan {
  claim if result is :found(itinerary) { is_valid(trip, itinerary.visits) }
  claim if result is :found(itinerary) { keeps_clock(trip, itinerary.visits) }
  claim is_best(trip, result)

  prove every other: Itinerary {
    if keeps_clock(trip, other.visits) and is_valid(trip, other.visits) {
      any stays: List<Stay> {
        stays.size == trip.route.size
          and moves.is_allowed(trip, stays)
          and rank(other) == (moves.arrival_after(trip, stays), stays.count(stay => stay > 0))
      }
    }
  } by {
    moves.moves_decide(trip, other.visits, other.visits.map(visit => visit.resting))
  }

  stays = search.best_stays(trip) catch e { return :unreachable(e.place) }
  itinerary = Itinerary.follow(trip, stays)
  proof moves.moves_decide(trip, itinerary.visits, stays)

  // The test below never fails. It stays because a driver's safety rests on this answer.
  prove is_valid(trip, itinerary.visits)
  if itinerary.first_fault(trip) is not none { panic("the search proposed an invalid itinerary") }
  :found(itinerary)
}

// The new plan takes the stops of a valid old one that's as good, if it would serve any dock later.
fn break_tie(trip: Trip, new_plan: NewPlan, old_plan: OldPlan) -> NewPlan {
  claim if new_plan is :found(ours)
      and old_plan is :valid(theirs)
      and rank(ours) == rank(theirs)
      and any delay: Delay { is_served_later(trip, ours, theirs, delay) } {
    result == :found(theirs)
  } else {
    result == new_plan
  }

  (:found(ours), :valid(theirs)) = (new_plan, old_plan) else return new_plan
  is_tie = ours.arrival() == theirs.arrival() and ours.stop_count() == theirs.stop_count()
  if is_tie and not delays_between(trip, ours, theirs).is_empty() { return :found(theirs) }
  new_plan
}

// The new plan starts work at this place on the route so many minutes after the old one.
pub data Delay { place: Size, minutes: Int }

// The docks that the new plan serves later, in route order. There are none unless both are valid.
pub fn Comparison.delays(self, trip: Trip) -> List<Delay> {
  claim if @new_plan is :found(ours) and @old_plan is :valid(theirs) {
    every delay: Delay {
      result.has(delay) == is_served_later(trip, ours, theirs, delay)
    }
  } else {
    result.is_empty()
  }

  claim every at in 1..result.size { result[at - 1].place < result[at].place }

  :found(ours) = @new_plan else return []
  :valid(theirs) = @old_plan else return []
  delays_between(trip, ours, theirs)
}

fn delays_between(trip: Trip, ours: Itinerary, theirs: Itinerary) -> List<Delay> {
  claim every delay: Delay {
    result.has(delay) == is_served_later(trip, ours, theirs, delay)
  }

  claim every at in 1..result.size { result[at - 1].place < result[at].place }

  var delays = List<Delay>()
  for at, place in trip.route {
    minutes = ours.visits[at].starts_work() - theirs.visits[at].starts_work()
    if place.site is :dock(_) and minutes > 0 { delays.push(Delay { place: at, minutes }) }
  }

  delays
}

spec fn is_served_later(trip: Trip, ours: Itinerary, theirs: Itinerary, delay: Delay) -> Bool {
  :dock(_) = trip.route.get(delay.place)?.site else return false
  our_visit = ours.visits.get(delay.place) else return false
  their_visit = theirs.visits.get(delay.place) else return false
  delay.minutes > 0 and work_start(our_visit) == work_start(their_visit) + delay.minutes
}
