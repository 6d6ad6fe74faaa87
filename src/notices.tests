import ./clock
import ./depots { Depot, Files }
import ./millbrook { closing, depot_with }
import ./planner

// Each miss, as "stop: route, time > the stop to use".
fn misses(depot: Depot, closed: Str) -> List<Text> {
  plans = planner.plan_day(depot, closing(closed), 500).flat_map(duty => duty.trips)
  var lines = List<Text>()
  for stop, notice in by_stop(depot.network, plans) {
    for miss in notice {
      instead = miss.instead.map(it => {
        depot.network.stops[it.stop].code + (if it.is_last_call { " (last)" } else { "" })
      })

      code = depot.network.stops[stop].code
      lines.push("{code}: {miss.route}, {clock.depot_text(miss.due)} > {instead else "none"}")
    }
  }

  lines
}

test "a notice leaves out a route that passes after the closure" {
  depot = depot_with(["single 7-out 08:00", "single 12-out 11:00"])
  expect misses(depot, "High Street,H2,H3,07:00,10:00,") == ["121: 7 to Hospital, 08:04 > 111"]
}

test "passengers aren't sent to a stop that their own bus misses" {
  depot = depot_with(["single 7-out 08:00", "double 7-out 09:00"])
  expect misses(depot, "High Street,H2,H3,,,") == [
    "121: 7 to Hospital, 08:04 > 111",
    "121: 7 to Hospital, 09:04 > 131",
    "111: 7 to Hospital, 09:02 > 101",
  ]
}

test "passengers are warned if the nearest stop is the end of the line" {
  expect misses(depot_with(["single 12-out 08:00"]), "Canal Road,N3,N4,,,")
    == ["221: 12 to College, 08:07 > 121", "231: 12 to College, 08:09 > 241 (last)"]
}

test "a circular route that misses one of its two calls doesn't point at the stop itself" {
  var files = millbrook.files()
  files.routes += "loop,9,Circular,H0 101@0 H1 111@2 H2 N2 N1 H1 111@20 H2 121@22 H3 131@24 H4"
  files.trips = millbrook.trips_file("D1,Ann,single-decker,loop,08:00")
  expect misses(depots.load(files), "High Street,H1,H2,07:00,08:05,")
    == ["111: 9 to Circular, 08:02 > 121"]
}
