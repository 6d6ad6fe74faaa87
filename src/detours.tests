import ./clock
import ./depots { Depot, Files }
import ./millbrook { closing, path_of }

// The best course for a route when these closures last all day.
fn best_path(
  route_id: Str,
  closed: Str,
  height: Height = 3.1,
  stop_worth: StopWorth = 500,
  files: Files = millbrook.files(),
) -> Text {
  depot = depots.load(files)
  route = depot.network.routes[depot.network.route_named(route_id)]
  listing = Listing.new(closing(closed))
  avoided = listing.in_force(0, clock.day)
  var obstacles = List<Obstacle>()
  for position, link in route.links {
    is_closed = not listing.on_link(link).is_empty()
    if is_closed
        or (position > 0 and not listing.at_junction(depot.map.links[link].from).is_empty()) {
      obstacles.push(Obstacle { position, is_only_way_in: not is_closed, avoided })
    }
  }

  problem = Problem { map: depot.map, route, height, listing, stop_worth }

  path_of(problem.best_course(obstacles) else return "no way", depot.map)
}

const market: Str = "High Street,H2,H3,,,\n"

test "a low bus goes under the bridge" {
  expect best_path("7-out", market) == "H0 H1 H2 N2 N3 H3 H4 H5"
}

test "a tall bus goes round the bridge and the banned turn" {
  // It may not turn right into Church Street, so it has to leave the route a turning sooner.
  expect best_path("7-out", market, height: 4.4) == "H0 H1 S1 S2 S3 H3 H4 H5"
}

test "a bus drives further for a stop that's worth more" {
  expect best_path("7-out", market, height: 4.4, stop_worth: 1000)
    == "H0 H1 H2 N2 N1 H1 S1 S2 S3 H3 H4 H5"
}

test "a bus doesn't go the wrong way up a one-way street" {
  expect best_path("7-in", market, height: 4.4) == "H5 H4 S4 S3 S2 H2 H1 H0"
}

test "a detour keeps out of a closure that's off the route" {
  expect best_path("7-out", market + "Mill Lane,,,,,") == "H0 H1 N1 N2 N3 H3 H4 H5"
}

test "a bus goes back to its route between two closures" {
  expect best_path("7-out", "High Street,H1,H2,,,\nHigh Street,H3,H4,,,")
    == "H0 H1 N1 N2 H2 H3 N3 N4 H4 H5"
}

test "a route that drives a link twice rejoins at the right pass" {
  var files = millbrook.files()
  files.routes += "loop,9,Circular,H0 101@0 H1 111@2 H2 121@4 H3 N3 N2 N1 H1 111@9 H2"
  expect best_path("loop", market, files: files) == "H0 H1 H2 N2 N1 H1 H2"
}

test "with no way through, a bus runs the part with more stops" {
  cut = "High Street,H3,H4,,,\nEast Street,,,,,"
  expect best_path("7-out", cut) == "H0 H1 H2 H3"
  expect best_path("7-in", cut) == "H3 H2 H1 H0"
}

test "a trip whose terminus is closed still goes round other closures" {
  expect best_path("7-out", market + "Station Approach,,,,,") == "H1 H2 N2 N3 H3 H4 H5"
  expect best_path("7-out", market + "Hospital Road,,,,,") == "H0 H1 H2 N2 N3 H3 H4"
  expect best_path("7-out", "Station Approach,,,,,\nHospital Road,,,,,") == "H1 H2 H3 H4"
}

test "a trip that could call at only one stop doesn't run" {
  expect best_path("7-out", "High Street,,,,,\nHospital Road,,,,,") == "no way"
}

// The best course from end to end, for a bus that's due to leave at 07:00 and is this late.
fn timed_course(depot: Depot, route_id: Str, closed: Str, late: Int) -> Course {
  route = depot.network.routes[depot.network.route_named(route_id)]
  schedule = Schedule { departs: 7 * clock.hour, late }
  listing = Listing.new(closing(closed))
  problem = Problem { map: depot.map, route, height: 3.1, listing, stop_worth: 500 }

  problem.best_timed_course(schedule, :whole_route) else panic("there's a way round")
}

test "a detour has to be over before any of its streets closes, to the second" {
  // On time, a bus that calls at the Library is back on its route at 07:06:44.
  (late, calls_at_library) = each((15, true), (16, false))
  course = timed_course(millbrook.depot(), "7-out", market + "Mill Lane,,,07:07,,", late)
  expect course.legs.any(leg => leg.position == 1) == calls_at_library
}

test "a detour that beats the timetable isn't over until the bus is due" {
  // It's due at H3 at 07:18:06.
  depot = millbrook.depot_with([], "slow,9,Town Hall,S5 201@0 S2 H2 H3 131@20 H4")
  (late, path) = each((53, "S5 S2 S3 H3 H4"), (54, "S5 S2 H2 N2 N3 H3 H4"))
  course = timed_course(depot, "slow", market + "Park Road,,,07:19,,", late)
  expect path_of(course, depot.map) == path
}
