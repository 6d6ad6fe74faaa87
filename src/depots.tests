import ./millbrook

test "a duty's trips are put in order of time" {
  depot = load(Files {
    ..millbrook.files(),
    trips: millbrook.trips_csv + "D3,Carys Wynn,double-decker,7-in,5:00",
  })

  expect depot.duties.map(duty => duty.name) == ["D1", "D2", "D3"]
  expect depot.duties[2].trips.map(trip => clock.depot_text(trip.departs))
    == ["05:00", "13:00", "13:15", "14:15"]
  expect depot.duties[2].trips[0].bus == Bus { kind: "double-decker", height: 4.4 }
}

// Returns the message for Millbrook with these rows added.
fn error_for(trip: Str, bus: Str = "") -> Text {
  var files = millbrook.files()
  files.trips += trip
  files.buses += bus
  _ = load(files) catch e { return e.message }
  "no error"
}

test "a trip has to name a bus, a route and a time" {
  expect error_for("D9,Dev,tram,7-in,05:00") == "there's no kind of bus tram"
  expect error_for("D9,Dev,single-decker,7,05:00") == "no route has the id 7"
  expect error_for("D9,Dev,single-decker,7-in,5am") == "departs: must be a time from 00:00 to 47:59"
  expect error_for("", bus: "single-decker,3") == "single-decker is listed twice"
}

test "a bus has to fit its usual route" {
  expect error_for("D9,Dev,giant,12-out,05:00", bus: "giant,4.8") == "no error"
  expect error_for("D9,Dev,giant,12-out,05:00", bus: "giant,4.81")
    == "a giant is too tall for East Street, on route 12 to College"
}

test "a duty has one driver, on one trip at a time" {
  expect error_for("D3,Dev,single-decker,7-in,05:00") == "duty D3 is already driven by Carys Wynn"
  expect error_for("D3,Carys Wynn,single-decker,7-in,{each("12:51", "13:24")}") == "no error"
  expect error_for("D3,Carys Wynn,single-decker,7-in,12:52")
    == "duty D3's trips at 12:52 and 13:00 overlap"
  expect error_for("D3,Carys Wynn,single-decker,7-in,14:25")
    == "duty D3's trips at 14:15 and 14:25 overlap"
}

test "a route that one bus fits is still checked for the next" {
  trips = "D8,Dev,single-decker,12-out,05:00\nD8,Dev,giant,12-out,06:00"
  expect error_for(trips, bus: "giant,4.81").starts_with("a giant is too tall")
}
