// What it means to sleep in, in the driver's terms, and the lemmas by which `later_plan` is proved.
part of sleep_in

// The last full rest is here, or there's none and this is the start, before the shift has begun.
// From here on, the only dock is the last.
spec fn may_sleep_at(trip: Trip, plan: [Visit], at: Int) -> Bool {
  rest_length = trip.limits.rest_length
  plan.size == trip.route.size
    and 0 <= at < plan.size - 1
    and (plan[at].resting >= rest_length or (at == 0 and not safety.is_on_duty(trip, plan, 0)))
    and safety.has_no_stop(plan, at + 1, plan.size, rest_length)
    and every ahead in at..plan.size - 1 { trip.route[ahead].site is :lot(_) }
}

spec fn meets(visits: [Visit], deadline: Time?) -> Bool {
  visits.size > 0 and if deadline is some(time) { last_arrival(visits) <= time } else { true }
}

spec fn starts_same_work(trip: Trip, plan: [Visit], later: [Visit]) -> Bool {
  require plan.size == trip.route.size, later.size == trip.route.size

  every at in 0..plan.size {
    if trip.route[at].site is :dock(_) { work_start(later[at]) == work_start(plan[at]) }
  }
}

// `later` is valid, meets the deadline, and starts each dock's work just when the plan does. It has
// the plan's stays, except that it may stay longer where the driver may sleep in.
spec fn is_sleeping_in(trip: Trip, plan: [Visit], later: [Visit], deadline: Time?) -> Bool {
  plan.size == trip.route.size
    and keeps_clock(trip, later)
    and is_valid(trip, later)
    and meets(later, deadline)
    and starts_same_work(trip, plan, later)
    and every at in 0..plan.size {
      later[at].resting == plan[at].resting
        or (later[at].resting > plan[at].resting and may_sleep_at(trip, plan, at))
    }
}

// `ours` is a way to sleep in, and no other way reaches the last gate later.
pub spec fn is_latest(trip: Trip, plan: [Visit], ours: [Visit], deadline: Time?) -> Bool {
  is_sleeping_in(trip, plan, ours, deadline) and every other: Itinerary {
    if is_sleeping_in(trip, plan, other.visits, deadline) {
      last_arrival(other.visits) <= last_arrival(ours)
    }
  }
}

spec fn has_room(trip: Trip, plan: [Visit], at: Int, extra: Int) -> Bool {
  require plan.size == trip.route.size, at >= 0

  every ahead in at + 1..plan.size {
    if plan[ahead].resting > 0 and trip.route[ahead].site is :lot(full) {
      not periods.is_within(full, arrives(plan[ahead]) + extra)
    }
  }
}

// Up to the first stay that differs, two itineraries are the same.
proof fn same_until(trip: Trip, plan: [Visit], later: [Visit], end: Int) {
  require keeps_clock(trip, plan), keeps_clock(trip, later), 0 <= end < plan.size
  require every at in 0..end { later[at].resting == plan[at].resting }
  claim every at in 0..=end {
    later[at].from == plan[at].from and later[at].waiting == plan[at].waiting
  }

  if end > 0 { same_until(trip, plan, later, end - 1) }
}

spec fn grows_only_at(trip: Trip, plan: [Visit], later: [Visit], at: Int) -> Bool {
  keeps_clock(trip, plan)
    and keeps_clock(trip, later)
    and may_sleep_at(trip, plan, at)
    and later[at].resting >= plan[at].resting
    and every other in 0..plan.size { other == at or later[other].resting == plan[other].resting }
}

// The visit begins so many minutes later, with the same clock, unless a restart gave the week back.
spec fn is_put_off(visit: Visit, later: Visit, extra: Int) -> Bool {
  (had, has) = (visit.from.duty, later.from.duty)
  later.from.now == visit.from.now + extra
    and has.shift == had.shift
    and has.driving == had.driving
    and has.driving_since_break == had.driving_since_break
    and has.weekly <= had.weekly
}

proof fn put_off_until(trip: Trip, plan: [Visit], later: [Visit], at: Int, end: Int) {
  require grows_only_at(trip, plan, later, at), at < end < plan.size
  claim every ahead in at + 1..=end {
    is_put_off(plan[ahead], later[ahead], later[at].resting - plan[at].resting)
  }

  if end == at + 1 {
    same_until(trip, plan, later, at)
  } else {
    put_off_until(trip, plan, later, at, end - 1)
  }
}

// A longer stay that's within the last wait moves no work, and only a full lot can make it invalid.
proof fn only_lots_matter(trip: Trip, plan: [Visit], later: [Visit], at: Int) {
  require grows_only_at(trip, plan, later, at), is_valid(trip, plan)

  spec extra = later[at].resting - plan[at].resting
  claim last_arrival(later) == last_arrival(plan) + extra
  claim if extra <= plan[plan.size - 1].waiting {
    starts_same_work(trip, plan, later) and is_valid(trip, later) == has_room(trip, plan, at, extra)
  }

  last = plan.size - 1
  same_until(trip, plan, later, at)
  put_off_until(trip, plan, later, at, last)

  // Each itinerary is valid if each of its visits keeps the clock's limits and stops lawfully.
  clock_proof.clock_decides(trip, plan)
  clock_proof.clock_decides(trip, later)
  prove if extra <= plan[last].waiting { later[last].waiting == plan[last].waiting - extra }
  prove every ahead in 0..=last { clock_proof.clock_allows(later[ahead], trip.limits) }
  prove every ahead in 0..last {
    if has_room(trip, plan, at, extra) { safety.stops_lawfully(trip.route[ahead], later[ahead]) }
  } by {
    if ahead > at { prove arrives(later[ahead]) == arrives(plan[ahead]) + extra }
  }
}
