// Finds the buses that are already on the road, and whose plans could take them into a closure
// that's been listed since. Control has to call their drivers. In the code that's an alert, since a
// Call is a bus's visit to a stop.
import ./closures { Closure, listed_at }
import ./courses { Course, Crossing, Passage }
import ./depots { Depot, Trip }
import ./plans { DutyPlan, TripPlan }
import ./routes { Call }

// `after` is the last stop that the bus makes before the closure, or else its first.
pub data Alert { duty: Text, driver: Text, trip: Trip, after: Call, closure: Closure }

// From `now` on, the bus may be in this junction, or on this piece of street, while it's closed.
spec fn may_cross(passage: Passage, closure: Closure, now: Int) -> Bool {
  passage.way_in is some(crossing) and closure.junctions.has(crossing.junction) and any time: Int {
    now <= time and crossing.earliest <= time <= crossing.latest and closure.period.includes(time)
  }
}

spec fn may_follow(passage: Passage, closure: Closure, now: Int) -> Bool {
  closure.links.has(passage.leg.link) and any time: Int {
    now <= time and passage.earliest <= time <= passage.latest and closure.period.includes(time)
  }
}

spec fn is_safe(passages: [Passage], closures: [Closure], now: Int) -> Bool {
  every passage in passages {
    every closure in closures {
      not may_cross(passage, closure, now) and not may_follow(passage, closure, now)
    }
  }
}

spec fn names(alerts: [Alert], duty: DutyPlan, plan: TripPlan) -> Bool {
  any alert in alerts {
    alert.duty == duty.name and alert.driver == duty.driver and alert.trip == plan.trip
  }
}

// The most urgent come first.
pub fn for_day(depot: Depot, closures: [Closure], day: [DutyPlan], now: Int) -> List<Alert> {
  claim every duty in day {
    every plan in duty.trips {
      if plan.trip.departs < now and not names(result, duty, plan) {
        is_safe(
          whereabouts(depot, plan),
          closures.filter(closure => closure.is_listed_at(now)),
          now,
        )
      }
    }
  }

  listed = listed_at(closures, now)
  var alerts = List<Alert>()
  for duty in day {
    for plan in duty.trips {
      if plan.trip.departs >= now { continue }
      passages = whereabouts(depot, plan)
      (at, closure) = first_meeting(passages, listed, now) else continue
      after = stop_before(depot, plan, passages[..at])
      alerts.push(Alert { duty: duty.name, driver: duty.driver, trip: plan.trip, after, closure })
    }
  }

  alerts.sorted_by(alert => alert.trip.departs + alert.after.due)
}

// These are the planned passages, except that each may begin sooner.
spec fn covers(passages: [Passage], planned: [Passage]) -> Bool {
  passages.size == planned.size and every at, passage in passages {
    passage.leg == planned[at].leg
      and passage.earliest <= planned[at].earliest
      and passage.latest == planned[at].latest
      and if planned[at].way_in is some(due) {
        passage.way_in is some(crossing)
          and crossing.junction == due.junction
          and crossing.earliest <= due.earliest
          and crossing.latest == due.latest
      }
  }
}

// When a bus that keeps to its plan may be where. That's as late as its delay may make it, and on a
// diversion, as early as the waits on its sheet let it be.
fn whereabouts(depot: Depot, plan: TripPlan) -> List<Passage> {
  claim if plan.outcome is :usual {
    covers(
      result,
      Course.usual(depot.route_of(plan.trip))
        .journey(
          depot.map,
          depot.route_of(plan.trip),
          plan.trip.departs,
          plan.starts_late,
        ).passages,
    )
  }

  claim if plan.outcome is :diverted(course) {
    covers(
      result,
      course.journey(
        depot.map,
        depot.route_of(plan.trip),
        plan.trip.departs,
        plan.starts_late,
      ).passages,
    )
  }

  course: Course = match plan.outcome {
    :usual => Course.usual(depot.route_of(plan.trip))
    :diverted(course) => course
    :cancelled => return []
  }

  var passages = depot.journey_of(plan.trip, course, plan.starts_late).passages
  for gap in plan.gaps {
    for offset, entry in gap.entries {
      passages[gap.start + offset] = as_early_as(passages[gap.start + offset], entry)
    }
  }

  passages
}

fn as_early_as(passage: Passage, time: Int) -> Passage {
  Passage {
    ..passage,
    earliest: min(passage.earliest, time),
    way_in: passage.way_in.map(crossing => Crossing {
      ..crossing,
      earliest: min(crossing.earliest, time),
    }),
  }
}

// The first closure on the bus's way that it could be in from now on, and the index of that
// passage.
fn first_meeting(passages: [Passage], closures: [Closure], now: Int) -> (Size, Closure)? {
  claim (result is none) == is_safe(passages, closures, now)
  claim if result is some((at, met)) {
    at < passages.size
      and is_safe(passages[..at], closures, now)
      and (may_cross(passages[at], met, now) or may_follow(passages[at], met, now))
  }

  for at, passage in passages {
    if passage.way_in is some(crossing) {
      way_in = Crossing { ..crossing, earliest: max(crossing.earliest, now) }
      if closures.first_where(closure => way_in.is_shut_by(closure)) is some(met) {
        return (at, met)
      }
    }

    street = Passage { ..passage, earliest: max(passage.earliest, now) }
    if closures.first_where(closure => street.is_closed_by(closure)) is some(met) {
      return (at, met)
    }
  }

  none
}

fn stop_before(depot: Depot, plan: TripPlan, driven: [Passage]) -> Call {
  made = depot.route_of(plan.trip).calls.filter(call => plan.makes(call))
  made.last_where(call => driven.any(passage => passage.leg.position == call.position)) else made[0]
}
