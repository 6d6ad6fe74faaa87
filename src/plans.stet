// Decides what each trip does: run as usual, take a course round the closures, or not run.
import ./clock
import ./closures { Closure, listed_at }
import ./courses {
  Course, Journey, Passage, adds_no_u_turn, is_a_service, is_blocked_throughout, keeps_clear,
  keeps_to_route, obeys_map,
}
import ./depots { Depot, Duty, Trip }
import ./detours { Obstacle, Problem, Schedule, StopWorth }
import ./listings { Listing }
import ./routes { Call, RouteId }
import ./streets { Height }

pub type Outcome = usual | diverted(Frozen<Course>) | cancelled

// What happens to one trip.
pub data Run {
  trip: Trip,
  outcome: Outcome,
  causes: List<Size>,  // the rows of the closures that block its route
  starts_late: Int,    // how many seconds late it may start
  late: Int,           // how many seconds late it may finish
}

pub data DutyPlan { name: Text, driver: Text, runs: List<Run> }

pub fn Run.makes(self, call: Call) -> Bool {
  claim result
    == (@outcome is :usual
      or (@outcome is :diverted(course)
        and any leg in course.legs { leg.position == call.position }))

  match @outcome {
    :usual => true
    :diverted(course) => course.makes(call)
    :cancelled => false
  }
}

// A bus that doesn't run from end to end is left out of place, and only a person can sort that out.
pub fn Run.is_stranded(self, depot: Depot) -> Bool {
  match @outcome {
    :usual => false
    :diverted(course) => course.is_cut_short(depot.route_of(@trip))
    :cancelled => true
  }
}

pub fn count_stranded(depot: Depot, plans: [DutyPlan]) -> Int {
  plans.sum(plan => plan.runs.count(run => run.is_stranded(depot)))
}

pub const long_delay_minutes = 15

// No detour is too long for a trip that can run in full, so a person has to judge the worst.
pub fn Run.has_long_delay(self, depot: Depot) -> Bool {
  @outcome is :diverted(_) and @late > long_delay_minutes * clock.minute and not @is_stranded(depot)
}

pub fn count_long_delays(depot: Depot, plans: [DutyPlan]) -> Int {
  plans.sum(plan => plan.runs.count(run => run.has_long_delay(depot)))
}

pub fn DutyPlan.is_affected(self) -> Bool { @runs.any(run => run.outcome is not :usual) }

spec fn is_sound(run: Run, depot: Depot, closures: [Closure]) -> Bool {
  route = depot.network.routes.get(Int(run.trip.route)) else return false
  usual = Course.usual(route).journey(depot.map, route, run.trip.departs, run.starts_late)

  // A trip is left alone exactly when its usual route meets no closure in force.
  if (run.outcome is :usual) != keeps_clear(usual, closures) { return false }

  // No trip is cancelled that could have taken someone from one stop to the next.
  if run.outcome is :cancelled and not is_blocked_throughout(usual, route, closures) {
    return false
  }

  // A trip that takes no detour hands on the delay that it started with.
  :diverted(course) = run.outcome else return run.late == run.starts_late

  // A diverted bus is never on a closed street or in a shut junction, and always obeys the map.
  journey = course.journey(depot.map, route, run.trip.departs, run.starts_late)
  keeps_clear(journey, closures)
    and obeys_map(course, depot.map, run.trip.bus.height)
    and adds_no_u_turn(course, depot.map)
    and keeps_to_route(course, route)
    and is_a_service(course, route)
    and run.late == journey.late
}

// A trip may start as late as the one before it may finish, and no later.
spec fn follows(run: Run, previous: Run, depot: Depot) -> Bool {
  route = depot.network.routes.get(Int(previous.trip.route)) else return false
  running_time = route.times.get(route.links.size) else return false
  run.trip.departs + run.starts_late
    == max(run.trip.departs, previous.trip.departs + running_time + previous.late)
}

// No trip is dropped, the first starts on time, and each one's plan is sound for the closures that
// are listed when it departs.
spec fn is_plan_for(plan: DutyPlan, duty: Duty, depot: Depot, closures: [Closure]) -> Bool {
  plan.name == duty.name
    and plan.driver == duty.driver
    and plan.runs.size == duty.trips.size
    and every at, run in plan.runs {
      run.trip == duty.trips[at]
        and (if at == 0 { run.starts_late == 0 } else { follows(run, plan.runs[at - 1], depot) })
        and is_sound(run, depot, closures.filter(closure => closure.is_listed_at(run.trip.departs)))
    }
}

pub fn plan_day(depot: Depot, closures: [Closure], stop_worth: StopWorth) -> List<DutyPlan> {
  claim result.size == depot.duties.size
  claim every at, plan in result { is_plan_for(plan, depot.duties[at], depot, closures) }

  var finders = Finders { stop_worth }, plans = List<DutyPlan>()
  for duty in depot.duties { plans.push(plan_duty(depot, closures, duty, edit finders)) }
  plans
}

fn plan_duty(depot: Depot, closures: [Closure], duty: Duty, edit finders: Finders) -> DutyPlan {
  claim is_plan_for(result, duty, depot, closures)

  var runs = List<Run>()
  for trip in duty.trips {
    // A delay that outlasts the driver's layover can carry the next trip into a closure.
    late = if runs.last() is some(previous) {
      max(finish_time(depot, previous) - trip.departs, 0)
    } else {
      0
    }

    // The searches see no other row, so that nothing in a later update can sway them.
    listed = listed_at(closures, trip.departs)
    edit finder = finders.by_rows.get_or_insert_by(
      listed.map(closure => closure.row),
      () => CourseFinder.new(listed, finders.stop_worth),
    )
    runs.push(plan_trip(depot, listed, trip, late, edit finder))
  }

  DutyPlan { name: duty.name, driver: duty.driver, runs }
}

fn finish_time(depot: Depot, run: Run) -> Int {
  run.trip.departs + depot.route_of(run.trip).running_time() + run.late
}

pub fn Run.is_over(self, depot: Depot, now: Int) -> Bool {
  claim result == (@trip.departs + depot.route_of(@trip).running_time() + @late < now)

  finish_time(depot, self) < now
}

fn journey_of(depot: Depot, trip: Trip, course: Course, late: Int) -> Journey {
  course.journey(depot.map, depot.route_of(trip), trip.departs, late)
}

fn plan_trip(
  depot: Depot,
  closures: [Closure],
  trip: Trip,
  late: Int,
  edit finder: CourseFinder,
) -> Run {
  claim result.trip == trip and result.starts_late == late
  claim is_sound(result, depot, closures)

  route = depot.route_of(trip)
  usual = journey_of(depot, trip, Course.usual(route), late)
  if usual.is_clear_of(closures) {
    return Run { trip, outcome: :usual, causes: [], starts_late: late, late }
  }

  var findings = Findings {}
  findings.add(usual, finder.listing)
  course = clear_course(depot, closures, trip, late, edit findings, edit finder) else {
    if usual.can_join_two_stops(route, closures) { panic("the search missed an open stretch") }
    return Run { trip, outcome: :cancelled, causes: findings.causes, starts_late: late, late }
  }

  if not (course.is_drivable(depot.map, trip.bus.height) and course.is_along(route)) {
    panic("the search broke the map's rules")
  }

  if course.adds_u_turn(depot.map) { panic("the search made a U-turn") }
  if not course.takes_anyone_anywhere(route) { panic("the search served just one stop") }

  Run {
    trip,
    outcome: :diverted(course),
    causes: findings.causes,
    starts_late: late,
    late: journey_of(depot, trip, course, late).late,
  }
}

// Which closures matter depends on when the bus gets where, and that depends on its detours. So
// this tries a course, notes what it runs into, and tries again. Each round adds an obstacle that
// the last course ignored, so the rounds come to an end.
fn clear_course(
  depot: Depot,
  closures: [Closure],
  trip: Trip,
  late: Int,
  edit findings: Findings,
  edit finder: CourseFinder,
) -> Frozen<Course>? {
  claim if result is some(course) { keeps_clear(journey_of(depot, trip, course, late), closures) }

  // The first obstacles are in the way of every course, so none is better than the first answer.
  first = try finder.find(depot, trip, findings.obstacles)
  var found: Frozen<Course>? = first, rounds = 0
  while found is some(course) {
    journey = journey_of(depot, trip, course, late)
    if journey.is_clear_of(closures) { break }

    findings.add(journey, finder.listing)
    found = finder.find(depot, trip, findings.obstacles)
    rounds += 1
  }

  if rounds == 0 { return found }

  // The later obstacles may only have been in the way of a slow detour. To cancel is to keep one
  // stop at best.
  route = depot.route_of(trip)
  cut_off = found.map(course => course.stops_cut_off(route)) else (route.calls.size - 1)
  schedule = Schedule { departs: trip.departs, late }
  timed = timed_course(finder.problem(depot, trip), schedule, cut_off, first) else return found
  journey = journey_of(depot, trip, timed, late)
  if not journey.is_clear_of(closures) { panic("the timed search ran into a closure") }

  for passage in journey_of(depot, trip, Course.usual(route), journey.late).passages {
    if not timed.legs.has(passage.leg) { findings.blame(passage, closures) }
  }

  Frozen.of(timed)
}

// Follows the clock, to improve on a course that cuts this many stops off its ends. One that has to
// be cut short is only improved on if it could be longer, since that search is the slowest.
fn timed_course(problem: Problem, schedule: Schedule, cut_off: Int, first: Course) -> Course? {
  if cut_off == 0 { return problem.best_course_nearby(schedule) }
  if cut_off <= first.stops_cut_off(problem.route) { return none }

  longest = try problem.longest_timed_course(schedule)
  fewest = longest.stops_cut_off(problem.route)
  if fewest == 0 {
    return problem.best_timed_course(schedule, :whole_route) else longest
  }

  if fewest < cut_off { problem.best_timed_course(schedule, :any_part) } else { none }
}

// What a trip's courses have run into so far.
type Findings { obstacles: List<Obstacle> = [], causes: List<Size> = [] }

// A detour has to avoid every closure that's in force at the time. If it avoided only those that it
// had met, then in a flood it would take a search to rule out each bridge.
fn Findings.add(edit self, journey: Journey, listing: Listing) {
  closures = listing.closures

  // If a detour is itself closed, its delay is no guide to what the bus will meet further on.
  var left = 0
  for passage in journey.passages {
    // The way in to each leg of a detour, and to the one where it rejoins, has the detour's times.
    if passage.leg.position != left + 1 and passage.way_in is some(crossing) {
      is_off_route = passage.leg.position is none
      if closures.any(closure => {
        crossing.is_shut_by(closure) or (is_off_route and passage.is_closed_by(closure))
      }) {
        edit obstacle = @obstacles.first_where(next => next.position > left)
          else panic("a detour goes round an obstacle")
        for id in listing.in_force(crossing.earliest, crossing.latest) {
          obstacle.avoided.push_unique(id)
        }

        return
      }
    }

    left = passage.leg.position else left
  }

  for passage in journey.passages {
    position = passage.leg.position else continue
    if not closures.any(closure => passage.meets(closure)) { continue }

    @blame(passage, closures)
    @obstacles.push(Obstacle {
      position,
      is_only_way_in: not closures.any(closure => passage.is_closed_by(closure)),
      avoided: listing.in_force(passage.earliest, passage.latest),
    })
  }

  @obstacles.sort_by(obstacle => obstacle.position)
}

fn Findings.blame(edit self, passage: Passage, closures: [Closure]) {
  for closure in closures {
    if passage.meets(closure) { @causes.push_unique(closure.row) }
  }
}

// Most of a route's trips have the same obstacles, so each search is made once.
type CourseFinder {
  stop_worth: StopWorth,
  listing: Listing,
  found: Map<(RouteId, Height, List<Obstacle>), Frozen<Course>?> = Map(),
}

// A finder knows closures by their indexes in one list, so each list of rows has its own.
type Finders { stop_worth: StopWorth, by_rows: Map<List<Size>, CourseFinder> = Map() }

fn CourseFinder.new(closures: [Closure], stop_worth: StopWorth) -> CourseFinder {
  CourseFinder { stop_worth, listing: Listing.new(closures) }
}

fn CourseFinder.find(
  edit self,
  depot: Depot,
  trip: Trip,
  obstacles: [Obstacle],
) -> Frozen<Course>? {
  key = (trip.route, trip.bus.height, copy obstacles)
  if @found.get(key) is some(known) { return known }

  course = @problem(depot, trip).best_course(obstacles).map(best => Frozen.of(best))
  @found[key] = course
  course
}

fn CourseFinder.problem(self, depot: Depot, trip: Trip) -> Problem {
  Problem {
    map: depot.map,
    route: depot.route_of(trip),
    height: trip.bus.height,
    listing: @listing,
    stop_worth: @stop_worth,
  }
}
