// Most of a route's trips have the same obstacles, so each quick search is made just once.
import ./closures { Closure, RowNumber }
import ./courses { Course }
import ./depots { Depot, Trip }
import ./detours { Obstacle, Problem, StopWorth }
import ./listings { Listing }
import ./routes { RouteId }
import ./streets { Height }

// An obstacle's ids belong to one listing, so each list of rows has its own finder.
pub type SearchCache { stop_worth: StopWorth, finders: Map<List<RowNumber>, CourseFinder> = Map() }

pub fn SearchCache.new(stop_worth: StopWorth) -> SearchCache { SearchCache { stop_worth } }

pub fn SearchCache.finder_for(edit self, listed: [Closure]) -> edit CourseFinder {
  stop_worth = @stop_worth
  @finders.get_or_insert_by(listed.map(closure => closure.row), () => CourseFinder {
    stop_worth,
    listing: Listing.new(listed),
  })
}

pub type CourseFinder {
  stop_worth: StopWorth,
  pub readonly listing: Listing,
  found: Map<(RouteId, Height, List<Obstacle>), Frozen<Course>?> = Map(),
}

pub fn CourseFinder.find(
  edit self,
  depot: Depot,
  trip: Trip,
  obstacles: [Obstacle],
) -> Frozen<Course>? {
  key = (trip.route, trip.bus.height, copy obstacles)
  if @found.get(key) is some(known) { return known }

  course = @problem(depot, trip).best_course(obstacles).map(best => Frozen.of(best))
  @found[key] = course
  course
}

pub fn CourseFinder.problem(self, depot: Depot, trip: Trip) -> Problem {
  Problem {
    map: depot.map,
    route: depot.route_of(trip),
    height: trip.bus.height,
    listing: @listing,
    stop_worth: @stop_worth,
  }
}
