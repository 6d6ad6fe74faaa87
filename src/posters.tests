import time
import ./millbrook { closing, depot_with }
import ./planner

// The text of each notice, on one line.
fn posted(trips: [Str], closed: Str, routes_added: Str = "") -> List<Text> {
  depot = depot_with(trips, routes_added)
  plans = planner.plan_day(depot, closing(closed), 500)[0].trips
  date = time.Date.of(2027, 1, 8) else panic("that's a date")
  all_pages(depot, plans, Dateline { date, updated: none })
    .values()
    .map(page => pages.join([page]).words().list().join(" "))
}

test "times after midnight come last, as a watch shows them" {
  expect posted(["single 7-out 24:30", "single 7-out 23:30"], "High Street,H2,H3,,,")[0]
    .contains("Due at: 23:34, 00:34 Please use Library (111) in High Street, about 350 m west of")
}

test "a cancelled bus's notice points to a stop that other buses serve" {
  everywhere = "Church Street,,,,,\nFoundry Lane,,,,,\nCanal Road,,,,,\nEast Street,,,,,"
  expect posted(["single 12-out 08:00", "single 7-in 09:00"], everywhere)[0].contains(
    "Cancelled. The nearest stop with all its usual buses is Market Cross (122) in High Street, close by."
  )
  expect posted(["single 12-out 08:00"], everywhere)[0].contains("08:05 Cancelled. Any other")
}

test "a bus that still calls at this stop, and at no other, isn't said to be cancelled" {
  route = "loops,9,Circular,H1 111@0 H2 N2 N1 H1 111@10 H2 N2 N1 H1 111@20 H2"
  expect posted(["single loops 08:00"], "High Street,H1,H2,08:09,08:11,", route)[0]
    .contains("Due at: 08:10 This bus calls at no other stop. Any other bus")
}

test "a notice says how much earlier the bus last leaves the nearest stop, if that's past" {
  (path, warning) = each(
    ("H1 111@0 H2 121@0 H3 131@9 H4 141@12 H5", ""),
    ("H1 111@0 H2 N2 N1 H1 111@6 H2 121@9 H3 131@14 H4", " The bus leaves there 3 min earlier."),
    ("H1 111@0 H2 121@2 H3 N3 N2 N1 H1 111@9 H2 N2 N3 231@14 N4", ""),
    ("H0 101@0 H1 111@2 H2 121@4 H3 N3 N2 N1 H1 111@9 H2", " The bus leaves there 2 min earlier."),
  )
  expect posted(["single r 08:00"], "High Street,H2,H3,,,", "r,9,Town,{path}")[0]
    .contains("Library (111) in High Street, about 350 m west of here.{warning} Any other bus")
}

test "buses share a line only if their advice is the same" {
  routes = """
    quick,7,Hospital,H1 111@0 H2 121@1 H3 131@5 H4
    short,7,Hospital,H1 111@0 H2 121@2 H3 131@5 H4
    """
  trips = ["single 7-out 08:00", "single quick 09:00", "single short 10:00"]
  advice = "Please use Library (111) in High Street, about 350 m west of here. The bus leaves there"
  expect posted(trips, "High Street,H2,H3,,,", routes)[0]
    .contains("Due at: 08:04, 10:02 {advice} 2 min earlier. Due at: 09:01 {advice} 1 min earlier.")
}

// A trip on each of these hours.
fn hourly(bus_and_route: Str, hours: [Int], minute: Str = "00") -> List<Text> {
  hours.map(hour => "{bus_and_route} {hour}:{minute}")
}

fn market_cross(trips: [Text], closed: Str, routes_added: Str = "") -> Text {
  posted(trips.map(trip => trip[..]), closed, routes_added)
      .first_where(notice => notice.starts_with("BUS STOP NOTICE: Market Cross (121)"))
    else panic("no bus misses Market Cross")
}

test "a run doesn't take in a bus that calls between two closures" {
  trips = hourly("single 7-out", [7, 8, 9, 10, 11, 12, 13, 14, 15, 16, 17])
  expect market_cross(trips, "High Street,H2,H3,,12:00,\nHigh Street,H2,H3,13:00,,")
    .contains("Due at: 07:04 to 11:04, 13:04 to 17:04 Please use Library")
}

test "a run doesn't send anyone to a stop that their bus misses" {
  trips =
    hourly("single 7-out", [7, 8, 9, 10, 11]) + hourly("double 7-out", [7, 8, 9, 10, 11], "30")
  notice = market_cross(trips, "High Street,H2,H3,,,")
  expect notice.contains("Due at: 07:04, 08:04, 09:04, 10:04, 11:04 Please use Library")
  expect notice.contains("Due at: 07:34, 08:34, 09:34, 10:34, 11:34 Please use Town Hall")
}

test "only a bus with the same number and destination, at the same stop, ends a run" {
  (route, due) = each(
    ("r,7,Hospital,H1 111@0 H2 121@2 H3 131@5 H4", "07:04, 08:04, 09:04, 10:04, 11:04"),
    ("r,7,Town Hall,H1 111@0 H2 121@2 H3 131@5 H4", "07:04 to 11:04"),
    ("r,7,Hospital,H1 111@0 H2 H3 131@5 H4", "07:04 to 11:04"),
  )
  trips = hourly("single 7-out", [7, 8, 9, 10, 11]) + ["single r 9:30"]
  expect market_cross(trips, "High Street,H2,H3,,9:20,\nHigh Street,H2,H3,9:50,,", route)
    .contains("Due at: {due} Please use Library")
}
