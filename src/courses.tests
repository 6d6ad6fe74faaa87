import ./clock
import ./depots { Depot }
import ./millbrook { closing }

fn route_7(depot: Depot) -> read Route { depot.network.routes[depot.network.route_named("7-out")] }

// A course of route 7 through these junctions.
fn course_through(depot: Depot, path: Str) -> Course {
  names = path.words().list()
  Course {
    legs: List.filled_by(names.size - 1, at => {
      link = depot.map.link_between(names[at], names[at + 1]) catch _ { panic("no such link") }
      Leg { link, position: route_7(depot).links.find(link) }
    }),
  }
}

const by_the_canal: Str = "H0 H1 H2 N2 N3 H3 H4 H5"

test "a course isn't drivable under a low bridge, through a banned turn or across a gap" {
  depot = millbrook.depot()
  expect course_through(depot, by_the_canal).is_drivable(depot.map, 3.9)
  expect not course_through(depot, by_the_canal).is_drivable(depot.map, 4.4)
  expect not course_through(depot, "H0 H1 H2 S2 S3 H3 H4").is_drivable(depot.map, 3.1)

  var with_gap = Course.usual(route_7(depot))
  _ = with_gap.legs.remove(2)
  expect not with_gap.is_drivable(depot.map, 3.1)
}

test "a detour's delay lasts for the rest of the trip" {
  depot = millbrook.depot()
  journey = course_through(depot, by_the_canal).journey(depot.map, route_7(depot), 1000, 10)

  // 900 m take 216 seconds, where the timetable allows 133.
  expect journey.late == 10 + 83
  expect journey.passages.map(passage => (passage.earliest, passage.latest)) == [
    (1000, 1086),
    (1076, 1198),
    (1188, 1414),
    (1188, 1414),
    (1188, 1414),
    (1321, 1527),
    (1434, 1633),
  ]
}

test "a trip meets a closure only if it's on that street at the time" {
  depot = millbrook.depot()

  // This bus is on the closed part from 07:03:08 to 07:05:21.
  journey = Course.usual(route_7(depot)).journey(depot.map, route_7(depot), 7 * clock.hour, 0)
  expect journey.is_clear_of(closing("High Street,H2,H3,{each("6:00,7:03", "7:06,9:00")},"))
  expect not journey.is_clear_of(closing("High Street,H2,H3,{each("6:00,7:04", "7:05,9:00")},"))
  expect journey.is_clear_of(closing("Canal Road,,,,,"))
}

test "a bus that leaves out a loop of its route is still on a street while it waits" {
  depot = millbrook.depot_with([], millbrook.loop_route)
  route = depot.network.routes[depot.network.route_named("loop")]
  course = Course { legs: Course.usual(route).legs.filter(leg => leg.position is not some(1..=4)) }

  // It reaches H1 by 08:05, and isn't due to come out of the loop there until 08:20.
  journey = course.journey(depot.map, route, 8 * clock.hour, 0)
  expect not journey.is_clear_of(closing("Station Approach,,,08:10,,"))
  expect journey.is_clear_of(closing("Station Approach,,,08:20,,"))
}

test "a course can't claim a part of its route that it doesn't drive, or drive them out of order" {
  depot = millbrook.depot()
  var course = course_through(depot, by_the_canal)
  expect course.is_along(route_7(depot))

  course.legs[3].position = 2
  expect not course.is_along(route_7(depot))
  expect not course_through(depot, "H0 H1 H2 N2 N1 H1 H2").is_along(route_7(depot))
}
