import ./clock
import ./millbrook { depot_with, loop_route, updating }
import ./updates
import ./planner

// Each alert, as "departure after stop: the closure's row".
fn alerted(trips: [Str], rows: [Str], routes_added: Str = "") -> List<Text> {
  (depot, closed) = (depot_with(trips, routes_added), updating(rows.join("\n")))
  update = updates.latest(closed) else panic("there's an update")
  for_day(depot, closed, planner.plan_day(depot, closed, 500), update.now).map(alert => {
    stop = depot.network.stops[alert.after.stop].code
    "{clock.depot_text(alert.trip.departs)} after {stop}: {alert.closure.row}"
  })
}

const trip: [Str] = ["single 7-out 08:00"]

test "a bus needs an alert from when it has left, until it's past the closure" {
  // It's on this piece of street from 08:03:08 to 08:05:21.
  expect alerted(trip, ["High Street,H2,H3,,,,{each("8:00", "8:06")},"]) == []
  expect alerted(trip, ["High Street,H2,H3,,,,{each("8:01", "8:05")},"]) == ["08:00 after 111: 0"]
  expect alerted(trip, ["High Street,H2,H3,{each(",8:03", "8:06,")},,8:01,"]) == []
}

test "an alert is still listed after another update, unless its closure has been removed" {
  expect alerted(trip, ["High Street,H2,H3,,,,8:01,", "Park Road,,,,,,8:02,"])
    == ["08:00 after 111: 0"]
  expect alerted(trip, ["High Street,H2,H3,,,,8:01,8:02"]) == []
}

test "an alert allows for a bus's detour, and for the delay that it hands on" {
  // The first trip goes by the canal, and ends up to 83 seconds late.
  (trips, market) = (["single 7-out 08:00", "single 7-in 08:09"], "High Street,H2,H3,,8:10,,,")
  expect alerted(trips, [market, "Mill Lane,,,,,,8:06,"]) == ["08:00 after 111: 1"]
  expect alerted(trips, [market, "Hospital Road,,,,,,8:10,"])
    == ["08:00 after 131: 1", "08:09 after 142: 1"]
  expect alerted(trips, [market, "Station Approach,,,,,,8:19,"]) == ["08:09 after 112: 1"]
  expect alerted(trips, ["Station Approach,,,,,,8:19,"]) == []
}

test "a bus on a quick diversion may be early, but not before the wait on its sheet is over" {
  // Without its loop, the bus could be at West Street at once. It isn't due there until 08:20.
  (trips, closed) = (["single loop 08:00"], "Canal Road,,,,,,,\nHigh Street,,,,,,,")
  orchard_road = "Orchard Road,S1,S2,,8:10,,8:01,"
  expect alerted(trips, [closed, orchard_road], loop_route) == ["08:00 after 101: 2"]
  expect alerted(trips, [closed, orchard_road, "West Street,H1,S1,,8:10,,,"], loop_route) == []
  expect alerted(trips, [closed, orchard_road, "West Street,H1,S1,,8:09,,,"], loop_route)
    == ["08:00 after 101: 2"]
}

test "an alert names the first closure on the way, and of two in one place, the earlier row" {
  (near, far) = ("High Street,H2,H3,,,,8:01,", "Hospital Road,,,,,,8:01,")
  expect alerted(trip, [far, near, near]) == ["08:00 after 111: 1"]

  // The 12 crosses junction H2 to reach that street.
  expect alerted(["single 12-out 08:00"], [near, "High Street,H1,H3,,,,8:01,"])
    == ["08:00 after 211: 1"]
}

test "a trip that's cut short has an alert from its own first stop, and a cancelled one has none" {
  late_news = "High Street,H1,H2,,,,8:01,"
  expect alerted(trip, ["Station Approach,,,,,,,", late_news]) == ["08:00 after 111: 1"]
  expect alerted(trip, ["High Street,,,,,,,", "Hospital Road,,,,,,,", late_news]) == []
}
