// Whole mornings that the owner has checked, with the pages that they print in test/pages.
import server/scenarios { CommandResult, run_command }
import ./depots { Files }
import ./main
import ./millbrook

// Runs the real main on a depot that has just these trips, and checks all that it prints.
fn check_morning(depot: Files, trips: [Str], closed: [Str], expected: CommandResult) {
  trips_csv = "duty,driver,bus,route_id,departs\n{trips.join("\n")}"
  closures_csv = "street,between,and,from,until,reason\n{closed.join("\n")}"
  files = [
    ("depot/junctions.csv", depot.junctions.bytes),
    ("depot/streets.csv", depot.streets.bytes),
    ("depot/banned_turns.csv", depot.banned_turns.bytes),
    ("depot/stops.csv", depot.stops.bytes),
    ("depot/routes.csv", depot.routes.bytes),
    ("depot/buses.csv", depot.buses.bytes),
    ("depot/trips.csv", trips_csv.bytes),
    ("closures.csv", closures_csv.bytes),
  ]

  scenarios.run(main.main, autostart: false, files: files, () => {
    expect run_command("depot closures.csv --date 2027-01-08") == expected
  })
}

const loop_pages: Str = embed "../test/pages/loop.txt"

test "a bus that only comes back to a stop to end its trip has already left it" with scenarios {
  var depot = millbrook.files()
  depot.stops += "271,Almshouses,H1,S1,100\n272,Orchard Corner,S1,S2,200"
  depot.routes += "loop,9,Library,H2 112@0 H1 271@2 S1 272@4 S2 211@6 H2 112@8 H1"
  check_morning(
    depot,
    trips: ["D6,Fay Lund,single-decker,loop,09:00"],
    closed: ["West Street,H1,S1,,,trench"],
    CommandResult { stdout: loop_pages },
  )
}
