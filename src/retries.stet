// Runs the searches for one blocked trip, as often as it takes to find a course that's clear.
import ./closures { Closure, RowNumber }
import ./courses { Course, Journey, Passage, keeps_clear }
import ./depots { Depot, Trip }
import ./detours { Obstacle, Problem, Schedule }
import ./listings { Listing }
import ./search_cache { CourseFinder }

// Which closures matter depends on when the bus gets where, and that depends on its detours. So
// this tries a course, notes what it runs into, and tries again. Each round adds an obstacle that
// the last course ignored, so the rounds come to an end.
pub fn clear_course(
  depot: Depot,
  closures: [Closure],
  trip: Trip,
  late: Int,
  edit blockages: Blockages,
  edit finder: CourseFinder,
) -> Frozen<Course>? {
  claim if result is some(course) { keeps_clear(depot.journey_of(trip, course, late), closures) }

  // The first obstacles are in the way of every course, so none is better than the first answer.
  first = try finder.find(depot, trip, blockages.obstacles)
  var found: Frozen<Course>? = first, rounds = 0
  while found is some(course) {
    journey = depot.journey_of(trip, course, late)
    if journey.is_clear_of(closures) { break }

    blockages.add(journey, finder.listing)
    found = finder.find(depot, trip, blockages.obstacles)
    rounds += 1
  }

  if rounds == 0 { return found }

  // The later obstacles may only have been in the way of a slow detour. To cancel is to keep one
  // stop at best.
  route = depot.route_of(trip)
  cut_off = found.map(course => course.stops_cut_off(route)) else (route.calls.size - 1)
  schedule = Schedule { departs: trip.departs, late }
  timed = timed_course(finder.problem(depot, trip), schedule, cut_off, first) else return found
  journey = depot.journey_of(trip, timed, late)
  if not journey.is_clear_of(closures) { panic("the timed search ran into a closure") }

  for passage in depot.journey_of(trip, Course.usual(route), journey.late).passages {
    if not timed.legs.has(passage.leg) { blockages.blame(passage, closures) }
  }

  Frozen.of(timed)
}

// Follows the clock, to improve on a course that cuts this many stops off its ends. One that has to
// be cut short is only improved on if it could be longer, since that search is the slowest.
fn timed_course(problem: Problem, schedule: Schedule, cut_off: Int, first: Course) -> Course? {
  if cut_off == 0 { return problem.best_course_nearby(schedule) }
  if cut_off <= first.stops_cut_off(problem.route) { return none }

  longest = try problem.longest_timed_course(schedule)
  fewest = longest.stops_cut_off(problem.route)
  if fewest == 0 {
    return problem.best_timed_course(schedule, :whole_route) else longest
  }

  if fewest < cut_off { problem.best_timed_course(schedule, :any_part) } else { none }
}

// What a trip's courses have run into so far.
pub type Blockages { obstacles: List<Obstacle> = [], pub readonly causes: List<RowNumber> = [] }

// What's in the way of a trip's usual journey.
pub fn Blockages.new(usual: Journey, listing: Listing) -> Blockages {
  var blockages = Blockages {}
  blockages.add(usual, listing)
  blockages
}

// A detour has to avoid every closure that's in force at the time. If it avoided only those that it
// had met, then in a flood it would take a search to rule out each bridge.
fn Blockages.add(edit self, journey: Journey, listing: Listing) {
  closures = listing.closures

  // If a detour is itself closed, its delay is no guide to what the bus will meet further on.
  var left = 0
  for passage in journey.passages {
    // The way in to each leg of a detour, and to the one where it rejoins, has the detour's times.
    if passage.leg.position != left + 1 and passage.way_in is some(crossing) {
      is_off_route = passage.leg.position is none
      if closures.any(closure => {
        crossing.is_shut_by(closure) or (is_off_route and passage.is_closed_by(closure))
      }) {
        edit obstacle = @obstacles.first_where(next => next.position > left)
          else panic("a detour goes round an obstacle")
        for id in listing.in_force(crossing.earliest, crossing.latest) {
          obstacle.avoided.push_unique(id)
        }

        return
      }
    }

    left = passage.leg.position else left
  }

  for passage in journey.passages {
    position = passage.leg.position else continue
    if not closures.any(closure => passage.meets(closure)) { continue }

    @blame(passage, closures)
    @obstacles.push(Obstacle {
      position,
      is_only_way_in: not closures.any(closure => passage.is_closed_by(closure)),
      avoided: listing.in_force(passage.earliest, passage.latest),
    })
  }

  @obstacles.sort_by(obstacle => obstacle.position)
}

fn Blockages.blame(edit self, passage: Passage, closures: [Closure]) {
  for closure in closures {
    if passage.meets(closure) { @causes.push_unique(closure.row) }
  }
}
