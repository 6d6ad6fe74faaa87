// Plans each trip of the day, and checks every course that the searches propose.
import ./closures { Closure, listed_at }
import ./courses {
  Course, adds_no_u_turn, is_a_service, is_blocked_throughout, keeps_clear, keeps_to_route,
  obeys_map,
}
import ./depots { Depot, Duty, Trip }
import ./detours { StopWorth }
import ./directions
import ./plans { DutyPlan, TripPlan }
import ./retries { Blockages, clear_course }
import ./search_cache { CourseFinder, SearchCache }

spec fn is_sound(plan: TripPlan, depot: Depot, closures: [Closure]) -> Bool {
  route = depot.network.routes.get(Int(plan.trip.route)) else return false
  usual = Course.usual(route).journey(depot.map, route, plan.trip.departs, plan.starts_late)

  // A trip is left alone exactly when its usual route meets no closure in force.
  if (plan.outcome is :usual) != keeps_clear(usual, closures) { return false }

  // No trip is cancelled that could have taken someone from one stop to the next.
  if plan.outcome is :cancelled and not is_blocked_throughout(usual, route, closures) {
    return false
  }

  // A trip that takes no detour hands on the delay that it started with.
  :diverted(course) = plan.outcome else return plan.late == plan.starts_late

  // A diverted bus is never on a closed street or in a shut junction, and always obeys the map.
  journey = course.journey(depot.map, route, plan.trip.departs, plan.starts_late)
  keeps_clear(journey, closures)
    and obeys_map(course, depot.map, plan.trip.bus.height)
    and adds_no_u_turn(course, depot.map)
    and keeps_to_route(course, route)
    and is_a_service(course, route)
    and plan.late == journey.late
}

// A trip may start as late as the one before it may finish, and no later.
spec fn follows(plan: TripPlan, previous: TripPlan, depot: Depot) -> Bool {
  route = depot.network.routes.get(Int(previous.trip.route)) else return false
  running_time = route.times.get(route.links.size) else return false
  plan.trip.departs + plan.starts_late
    == max(plan.trip.departs, previous.trip.departs + running_time + previous.late)
}

// No trip is dropped, the first starts on time, and each one's plan is sound for the closures that
// are listed when it departs.
spec fn is_plan_for(duty_plan: DutyPlan, duty: Duty, depot: Depot, closures: [Closure]) -> Bool {
  duty_plan.name == duty.name
    and duty_plan.driver == duty.driver
    and duty_plan.trips.size == duty.trips.size
    and every at, plan in duty_plan.trips {
      plan.trip == duty.trips[at]
        and (if at == 0 {
          plan.starts_late == 0
        } else {
          follows(plan, duty_plan.trips[at - 1], depot)
        })
        and is_sound(
          plan,
          depot,
          closures.filter(closure => closure.is_listed_at(plan.trip.departs)),
        )
    }
}

pub fn plan_day(depot: Depot, closures: [Closure], stop_worth: StopWorth) -> List<DutyPlan> {
  claim result.size == depot.duties.size
  claim every at, duty_plan in result { is_plan_for(duty_plan, depot.duties[at], depot, closures) }

  var cache = SearchCache(stop_worth), day = List<DutyPlan>()
  for duty in depot.duties { day.push(plan_duty(depot, closures, duty, edit cache)) }
  day
}

fn plan_duty(depot: Depot, closures: [Closure], duty: Duty, edit cache: SearchCache) -> DutyPlan {
  claim is_plan_for(result, duty, depot, closures)

  var plans = List<TripPlan>()
  for trip in duty.trips {
    // A delay that outlasts the driver's layover can carry the next trip into a closure.
    late = if plans.last() is some(previous) {
      max(previous.finish_time(depot) - trip.departs, 0)
    } else {
      0
    }

    // The searches see no other row, so that nothing in a later update can sway them.
    listed = listed_at(closures, trip.departs)
    edit finder = cache.finder_for(listed)
    plans.push(plan_trip(depot, listed, trip, late, edit finder))
  }

  DutyPlan { name: duty.name, driver: duty.driver, trips: plans }
}

fn plan_trip(
  depot: Depot,
  closures: [Closure],
  trip: Trip,
  late: Int,
  edit finder: CourseFinder,
) -> TripPlan {
  claim result.trip == trip and result.starts_late == late
  claim is_sound(result, depot, closures)

  route = depot.route_of(trip)
  usual = depot.journey_of(trip, Course.usual(route), late)
  if usual.is_clear_of(closures) {
    return TripPlan { trip, outcome: :usual, causes: [], starts_late: late, late }
  }

  var blockages = Blockages(usual, finder.listing)
  course = clear_course(depot, closures, trip, late, edit blockages, edit finder) else {
    if usual.can_join_two_stops(route, closures) { panic("the search missed an open stretch") }
    return TripPlan { trip, outcome: :cancelled, causes: blockages.causes, starts_late: late, late }
  }

  if not (course.is_drivable(depot.map, trip.bus.height) and course.is_along(route)) {
    panic("the search broke the map's rules")
  }

  if course.adds_u_turn(depot.map) { panic("the search made a U-turn") }
  if not course.takes_anyone_anywhere(route) { panic("the search served just one stop") }

  TripPlan {
    trip,
    outcome: :diverted(course),
    causes: blockages.causes,
    gaps: directions.gaps(depot.map, route, course, trip.departs, closures),
    starts_late: late,
    late: depot.journey_of(trip, course, late).late,
  }
}
