import ./millbrook { closing, depot_with, path_of }
import ./closure_file

// What each of a duty's trips does.
fn outcomes(
  trips: [Str],
  closed: Str,
  routes_added: Str = "",
  stop_worth: StopWorth = 500,
) -> List<Text> {
  depot = depot_with(trips, routes_added)
  plan_day(depot, closing(closed), stop_worth)[0].trips.map(plan => match plan.outcome {
    :usual => "usual"
    :diverted(course) => path_of(course, depot.map)
    :cancelled => "cancelled"
  })
}

const market: Str = "High Street,H2,H3,07:00,10:00,\n"
const by_the_canal: Str = "H0 H1 H2 N2 N3 H3 H4 H5"

test "only the trips that reach a closure in its hours are diverted" {
  // The 06:54 is on the road at 07:00 but past the closure, and the 09:57 isn't there by 10:00.
  expect outcomes(["single 7-out 06:54", "single 7-out 09:57"], market) == ["usual", "usual"]
  expect outcomes(["single 7-out 06:55", "single 7-out 09:56"], market)
    == [by_the_canal, by_the_canal]
}

test "each kind of bus gets its own detour" {
  expect outcomes(["single 7-out 07:00", "double 7-out 08:00", "single 7-out 09:00"], market)
    == [by_the_canal, "H0 H1 S1 S2 S3 H3 H4 H5", by_the_canal]
}

test "a detour may use a street that's closed at another time" {
  expect outcomes(["single 7-out 07:00", "single 7-out 08:00"], market + "Mill Lane,,,08:00,09:00,")
    == [by_the_canal, "H0 H1 N1 N2 N3 H3 H4 H5"]
}

test "a bus that a detour delays into a second closure goes round that too" {
  // On time, the bus would leave this part of the street at 07:07:14.
  second = "High Street,H3,H4,07:08,09:00,"
  expect outcomes(["single 7-out 07:00"], second) == ["usual"]
  expect outcomes(["single 7-out 07:00"], market + second) == ["H0 H1 H2 N2 N3 N4 H4 H5"]
}

test "a diverted bus doesn't go round a closure that it won't meet" {
  expect outcomes(["single 7-out 07:00"], market + "High Street,H1,H2,07:04,09:00,")
    == [by_the_canal]
}

test "a delay carries into the next trip, unless the layover covers it" {
  // The first trip ends up to 83 seconds late. On time, the second is out of East Street by 07:20.
  closed = "High Street,H2,H3,07:00,07:10,\nEast Street,N4,N5,07:21,08:00,"
  expect outcomes(["single 12-out 07:09"], "East Street,N4,N5,07:21,08:00,") == ["usual"]
  expect outcomes(["single 7-out 07:00", "single 12-out 07:09"], closed)[1] == "S5 S2 H2 H3 N3 N4"
  expect outcomes(["single 7-out 06:58", "single 12-out 07:09"], closed)[1] == "usual"
}

test "a closure that's over by a trip's second detour doesn't count against that one" {
  closed = "High Street,H1,H2,,,\nHigh Street,H3,H4,,,\nFoundry Lane,,,06:00,07:04,"
  expect outcomes(["single 7-out 07:00"], closed) == ["H0 H1 N1 N2 H2 H3 N3 N4 H4 H5"]
}

test "a delay carries through a trip that isn't diverted, and into the one after it" {
  // The first trip ends up to 83 seconds late, and there are no layovers.
  trips = ["single 7-out 07:00", "single 12-out 07:09", "single 12-out 07:20"]
  east_street = "East Street,N4,N5,07:32,08:00,\n"
  expect outcomes(trips, east_street) == ["usual", "usual", "usual"]
  expect outcomes(trips, east_street + "High Street,H2,H3,07:00,07:10,")
    == [by_the_canal, "usual", "S5 S2 H2 H3 N3 N4"]
}

test "a bus takes a quicker detour, if the cheapest would make it too late for its terminus" {
  // It's due there at 07:09. Going round Market Cross makes it 83 seconds late, but only 50 if it
  // also drives past the Library and keeps to Canal Road.
  trip = ["single 7-out 07:00"]
  expect outcomes(trip, market + "Hospital Road,,,07:11,,") == [by_the_canal]

  // It runs in full even if its last stop is worth less than the extra metres.
  expect outcomes(trip, market + "Hospital Road,,,07:10,,", stop_worth: each(500, 1))
    == ["H0 H1 H2 N2 N3 N4 H4 H5"]
}

test "a bus doesn't lose stops to a closure that a quicker detour would beat" {
  // Going back to Market Cross would make it too late for Canal Road. Park Road keeps it on time.
  closed = "Church Street,H2,S2,,,\nCanal Road,N3,N4,07:12,,"
  expect outcomes(["single 12-out 07:00"], closed) == ["S5 S2 S3 H3 N3 N4 N5"]
}

test "a bus that can't wait where it leaves out a loop waits further on" {
  closed = "Canal Road,,,,,\nHigh Street,,,,,\nStation Approach,,,08:10,,"
  expect outcomes(["single loop 08:00"], closed, millbrook.loop_route) == ["H0 H1 S1 S2 H2"]
}

test "a bus leaves its route later, and goes further, if by then a street has reopened" {
  // It's at S2 before Park Road reopens, and at H2 after.
  route = "slow,9,College,S5 201@0 S2 H2 H3 131@20 H4 N4 241@21 N5"
  closed = "High Street,H2,H3,,,\nCanal Road,N1,N3,,,\nOrchard Road,S3,S4,,,\nPark Road,,,,08:08,\n"
  expect outcomes(["single slow 08:00"], closed, route) == ["S5 S2 H2 H1 S1 S2 S3 H3 H4 N4 N5"]

  // That makes it late enough to go round another closure, which its sheet has to name.
  also_closed = closing(closed + "East Street,H4,N4,08:21,,")
  expect plan_day(depot_with(["single slow 08:00"], route), also_closed, 500)[0].trips[0].causes
    == [0, 4]
}

// A Millbrook whose Foundry Lane is two one-way halves, with one trip on a route with this path.
fn divided_course(path: Str, closed: Str) -> Text {
  var files = millbrook.files()
  files.junctions += "F,796,125"
  files.streets = files.streets.replace("Foundry Lane,H3 N3,,", "Foundry Lane,H3 N3 F H3,yes,")
  files.stops += "222,Old Foundry,F,H3,60"
  files.routes += "r,9,Town,{path}"
  files.trips = millbrook.trips_file("D1,Ann,single-decker,r,07:00")
  depot = depots.load(files)
  listed = closure_file.load(depot.map, "", millbrook.closures_file(closed))
  :diverted(course) = plan_day(depot, listed, 500)[0].trips[0].outcome else return "not diverted"
  path_of(course, depot.map)
}

test "a diverted bus keeps its route's own U-turn" {
  expect divided_course("H0 101@0 H1 H2 H3 221@6 N3 F 222@8 H3 131@9 H4", "High Street,H1,H2,,,")
    == "H0 H1 N1 N2 H2 H3 N3 F H3 H4"
}

test "a detour doesn't rejoin its route by a U-turn" {
  // The short way to the second half of Foundry Lane is up the first.
  expect divided_course("H2 121@0 H3 H4 N4 N3 F 222@9 H3", "Canal Road,N3,N4,,,")
    == "H2 H3 H4 S4 S3 S2 H2 N2 N3 F H3"
}

// This route only crosses High Street, at H2.
const route_5: Str = "5,5,College,S5 201@0 S2 211@3 H2 N2 N3 231@12 N4 241@14 N5\n"

test "a bus that starts late is diverted for a junction that it would have crossed in time" {
  // The first trip ends up to 83 seconds late. On time, the second is at H2 at 07:13:17.
  closed = "High Street,H2,H3,07:00,07:10,\nHigh Street,H1,H3,07:14,,"
  expect outcomes(["single 7-out 06:58", "single 5 07:09"], closed, route_5)[1] == "usual"
  expect outcomes(["single 7-out 07:00", "single 5 07:09"], closed, route_5)[1]
    == "S5 S2 S3 H3 N3 N4 N5"
}

test "a detour doesn't leave or rejoin its route at a junction that's shut during it" {
  // By Mill Lane and Foundry Lane, the bus would be off its route from 07:03:08 to 07:06:44.
  trip = ["single 7-out 07:00"]
  closed = "High Street,H2,H3,,,\n"
  expect outcomes(trip, closed + "High Street,H1,H3,07:07,,") == [by_the_canal]
  expect outcomes(trip, closed + "High Street,H1,H3,07:06,,") == ["H0 H1 N1 N2 N3 H3 H4 H5"]
  expect outcomes(trip, closed + "High Street,H2,H4,,07:03,") == [by_the_canal]
  expect outcomes(trip, closed + "High Street,H2,H4,,07:04,") == ["H0 H1 H2 N2 N3 N4 H4 H5"]
}

test "a trip may start or end beside a shut junction, but not turn round in it" {
  routes = """
    from,9,Wharf,H3 221@0 N3 231@2 N4
    to,9,Church,S5 201@0 S2 211@3 H2
    back,9,Church,S5 201@0 S2 211@3 H2 S2 211@9 H2
    """
  trips = ["single from 07:00", "single to 08:00", "single back 09:00"]
  expect outcomes(trips, "High Street,,,,,", routes) == ["usual", "usual", "S5 S2 H2"]

  // With no way across the town, the 12 runs the part beyond High Street.
  expect outcomes(["single 12-out 07:00"], "High Street,,,,,\nOrchard Road,,,,,") == ["H3 N3 N4 N5"]
}

test "a trip that could only come back to its first stop is cancelled, unless it has no other" {
  // The first of these is open from Library round to Library.
  routes = """
    two,9,Circle,H1 111@0 H2 N2 N1 H1 111@8 H2 121@10 H3
    one,9,Circle,H1 111@0 H2 H3 N3 N2 N1 H1 111@12 H2
    """
  expect outcomes(["single two 07:00", "single one 08:00"], market, routes)
    == ["cancelled", "H1 H2 N2 N1 H1 H2"]
}

test "a circular trip that has to hurry back to its first stop still serves another" {
  // Its cheapest way by the other stops is three minutes late, and straight back would be on time.
  route = "c,C,Circle,H1 111@0 H2 121@2 H3 131@4 H4 N4 N3 N2 N1 H1 111@14 H2"
  closed = "Canal Road,Mill Lane,East Street,,,\nHigh Street,H1,H2,07:15,,"
  expect outcomes(["single c 07:00"], closed, route) == ["H1 H2 H3 H4 S4 S3 S2 S1 H1 H2"]
}
