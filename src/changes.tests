import time
import ./millbrook { depot_with, loop_route, updating }
import ./updates
import ./planner

// What the latest update changed: the trips by their times, and then the pages.
fn changed(trips: [Str], rows: [Str], routes_added: Str = "") -> List<Text> {
  (depot, closed) = (depot_with(trips, routes_added), updating(rows.join("\n")))
  update = updates.latest(closed) else panic("there's an update")
  found = between(
    depot,
    planner.plan_day(depot, update.undo(closed), 500),
    planner.plan_day(depot, closed, 500),
    update.now,
    Dateline { date: time.Date.of(2027, 1, 8) else panic("that's a date"), updated: update.now },
  )
  found.duties[0].trips.map(plan => clock.depot_text(plan.trip.departs))
    + found.sheets.printed.map(_ => "print sheet")
    + found.sheets.withdrawn.map(_ => "withdraw sheet")
    + found.notices.printed.map(page => "print {pages.join([page]).cut('(').1?.cut(')').0 else ""}")
    + found.notices.withdrawn.map(stop => "withdraw {depot.network.stops[stop].code}")
}

test "a trip whose wait is all that changes gets a new sheet" {
  rows = [
    "Canal Road,,,,,,,\nHigh Street,,,,,,,",
    "West Street,H1,S1,,8:10,,,7:00",
    "West Street,H1,S1,,{each("8:00", "8:09", "8:11")},,7:00,",
  ]

  expect changed(["single loop 08:00"], rows, loop_route) == ["08:00", "print sheet"]
}

test "a delay has changed only if the minutes on the sheet have, and a cancelled trip has none" {
  depot = depot_with(["single 7-out 08:00"])
  is_cancelled = each(false, true)
  closed = updating(if is_cancelled { "High Street,,,,,,,\nHospital Road,,,,,,," } else { "" })
  plan = planner.plan_day(depot, closed, 500)[0].trips[0]
  orders = [61, 120, 121].map(late => orders_for(TripPlan { ..plan, late }))
  expect orders[0] == orders[1] and (orders[1] == orders[2]) == is_cancelled
}

test "a page is withdrawn once its trips are over, delay and all" {
  // The 07:00 is due to end at 07:09, and may be 83 seconds late.
  trips = ["single 7-out 07:00", "single 7-out 08:00"]
  expect changed(trips, ["High Street,H2,H3,,,,,7:10"]) == ["08:00", "print sheet", "print 121"]
  expect changed(trips, ["High Street,H2,H3,,,,,7:11"])
    == ["08:00", "withdraw sheet", "withdraw 121"]

  // This one is cut short and on time, so it ends at the very time of the first update.
  expect changed(trips, ["Hospital Road,,,,,,,7:09"]) == ["08:00", "print sheet", "print 141"]
  expect changed(trips, ["Hospital Road,,,,,,,7:10"]) == ["08:00", "withdraw sheet", "withdraw 141"]
}

test "an update at the day's start is compared with the first printout" {
  rows = ["High Street,H2,H3,,,,,", "Hospital Road,,,,,,0:00,"]
  expect changed(["single 7-out 00:00"], rows) == ["00:00", "print sheet", "print 141"]
}
