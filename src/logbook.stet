// An itinerary as a driver would log it, with one entry for each stretch of one activity.
import ./itinerary { Visit }
import ./safety { arrives, leaves, work_start }
import ./units { Stay, Time }

pub type Activity = driving | working | waiting | resting

// `place` is a position on the route. For a drive, it's where the drive ends.
pub data Entry { activity: Activity, place: Size, start: Time, end: Time } where start < end

pub type Logbook {
  pub readonly start: Time,
  pub readonly end: Time,
  pub readonly entries: List<Entry>,
}
  // Every minute from the start to the end is in exactly one entry, and no other minute is in any.
  claim @start <= @end and every minute: Int {
    @entries.count(entry => entry.start <= minute < entry.end)
      == if @start <= minute < @end { 1 } else { 0 }
  }

  claim @entries.sum(entry => entry.end - entry.start) == @end - @start
  claim if @entries.last() is some(last) { last.end == @end }

  // The entries are in order.
  claim every at in 1..@entries.size { @entries[at].start == @entries[at - 1].end }

spec fn logged(entries: [Entry], activity: Activity) -> Int {
  entries.sum(entry => if entry.activity == activity { entry.end - entry.start } else { 0 })
}

spec fn spent(visit: Visit, activity: Activity) -> Int {
  match activity {
    :driving => visit.driving
    :working => visit.working
    :waiting => visit.waiting
    :resting => visit.resting
  }
}

// A visit is a drive, a wait, work and a rest, in that order.
spec fn begins(visit: Visit, activity: Activity) -> Int {
  match activity {
    :driving => visit.from.now
    :waiting => arrives(visit)
    :working => work_start(visit)
    :resting => leaves(visit) - visit.resting
  }
}

spec fn is_doing(visit: Visit, activity: Activity, minute: Int) -> Bool {
  begins(visit, activity) <= minute < begins(visit, activity) + spent(visit, activity)
}

spec fn is_logged_as(entries: [Entry], activity: Activity, minute: Int) -> Bool {
  any entry in entries {
    entry.activity == activity and entry.start <= minute < entry.end
  }
}

spec fn records(entries: [Entry], visits: [Visit]) -> Bool {
  every activity: Activity {
    every minute: Int {
      is_logged_as(entries, activity, minute)
        == any visit in visits { is_doing(visit, activity, minute) }
    }
  }
}

// A drive that passes a lot goes on in the same entry.
fn Logbook.add(edit self, activity: Activity, place: Size, minutes: Stay) {
  claim @start == old @start and @end == old @end + minutes
  claim every kind: Activity {
    logged(@entries, kind)
      == logged(old @entries, kind) + if kind == activity { minutes } else { 0 }
  }

  claim every kind: Activity {
    every minute: Int {
      is_logged_as(@entries, kind, minute)
        == (is_logged_as(old @entries, kind, minute)
          or (kind == activity and old @end <= minute < @end))
    }
  }

  if minutes == 0 { return }
  var start = @end
  if activity is :driving and @entries.last() is some(last) and last.activity is :driving {
    start = last.start
    _ = @entries.pop()
  }

  @end += minutes
  @entries.push(Entry { activity, place, start, end: @end })
}

pub fn Logbook.of(visits: [Visit]) -> Logbook {
  require visits.size > 0
  claim result.start == visits[0].from.now

  // Each activity gets just the minutes that the itinerary spends on it.
  claim every activity: Activity {
    logged(result.entries, activity) == visits.sum(visit => spent(visit, activity))
  }

  // It ends as the itinerary does, and logs each minute as what the truck is doing then.
  claim if (every at in 1..visits.size { visits[at].from.now == leaves(visits[at - 1]) }) {
    result.end == leaves(visits[visits.size - 1]) and records(result.entries, visits)
  }

  start = visits[0].from.now
  var logbook = Logbook { start, end: start, entries: [] }
  for at, visit in visits {
    invariant if (every next in 1..at { visits[next].from.now == leaves(visits[next - 1]) }) {
      logbook.end == (if at == 0 { start } else { leaves(visits[at - 1]) })
        and records(logbook.entries, visits[..at])
    }

    logbook.add(:driving, at, visit.driving)
    logbook.add(:waiting, at, visit.waiting)
    logbook.add(:working, at, visit.working)
    logbook.add(:resting, at, visit.resting)
  }

  logbook
}

pub fn Logbook.total(self, activity: Activity) -> Int {
  claim result == logged(@entries, activity)

  @entries.sum(entry => if entry.activity == activity { entry.end - entry.start } else { 0 })
}
