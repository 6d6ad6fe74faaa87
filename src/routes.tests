import ./millbrook { routes_csv, stops_csv }

test "junctions are timed by their distance between stops" {
  network = load(millbrook.map(), stops_csv, routes_csv)
  route = network.routes[network.route_named("7-out")]
  expect route.title() == "7 to Hospital"

  // H1 is 350 m into the 550 m that take the first two minutes.
  expect route.times == [0, 76, 188, 321, 434, 540]
  expect route.running_time() == 540
  expect network.stops[route.calls[1].stop].point == Point { east: 200, north: 0 }
}

test "a route may pass a stop twice, and call there only the second time" {
  network = load(
    millbrook.map(),
    stops_csv,
    routes_csv + "loop,9,Circular,H0 101@0 H1 H2 N2 N1 H1 111@9 H2",
  )
  route = network.routes[network.route_named("loop")]
  expect route.calls.map(call => call.position) == [0, 5]
  expect route.times.size == 7 and route.times.is_sorted()
}

// Returns the message for Millbrook with a stop, and a route on this path, added.
fn error_for(path: Str = "H0 101@0 H1 111@2 H2", stop: Str = "") -> Text {
  _ = load(millbrook.map(), stops_csv + stop, routes_csv + "x,9,X,{path}") catch e {
    return e.message
  }

  "no error"
}

test "a stop has to stand on a street" {
  expect error_for(stop: "9,New,H0,H1,399") == "no error"
  expect error_for(stop: "9,New,H0,H1,{each(-1, 0, 400)}").ends_with("which are 400 m apart")
  expect error_for(stop: "9,New,H3,S3,10") == "no street leads straight from H3 to S3"
  expect error_for(stop: "101,New,H0,H1,10") == "stop 101 is listed twice"
}

test "a route has to be one that a bus could drive" {
  expect error_for("") == "a route needs at least two stops"
  expect error_for("101@0 H1 111@2 H2") == "a path has to begin with a junction"
  expect error_for("H0 101@0 H1 111@2 H2 S2") == "the turn H1 H2 S2 is banned"
  expect error_for("H0 101@0 H1 999@2 H2") == "there's no stop 999"
  expect error_for("H0 101@0 H1 111@{each("", "-1", "1440")} H2").starts_with("stop 111 needs")
  expect error_for("H0 101@0 H1 112@2 H2").starts_with("stop 112 isn't between")
  expect error_for("H0 101@0 H1 111@2").starts_with("stop 111 isn't between")
  expect error_for("H0 101@0 H1 111@5 H2 121@4 H3") == "stop 121 doesn't come after 111"
  expect error_for("H0 101@0 9@1 H1", stop: "9,New,H0,H1,10") == "stop 9 doesn't come after 101"
  expect error_for("H0 101@1 H1 111@2 H2") == "the first stop has to be at minute 0"
  expect error_for("H0 101@0 H1 111@2 H2 H3").starts_with("a path has one junction before")
}
