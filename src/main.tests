// These tests run the real main on a simulated machine.
import server/scenarios { CommandResult, run_command, start_command, write_file }
import ./millbrook

// Each file's path on the machine, and its text.
fn input_files(depot: Files, closures_csv: Str) -> List<(Str, Str)> {
  [
    ("depot/junctions.csv", depot.junctions),
    ("depot/streets.csv", depot.streets),
    ("depot/banned_turns.csv", depot.banned_turns),
    ("depot/stops.csv", depot.stops),
    ("depot/routes.csv", depot.routes),
    ("depot/buses.csv", depot.buses),
    ("depot/trips.csv", depot.trips),
    ("closures.csv", closures_csv),
  ]
}

// Runs a test's commands on a machine that has this depot's folder and this closures file.
pub fn with_inputs(depot: Files, closures_csv: Str, scene: fn()) {
  files = input_files(depot, closures_csv).map(((path, text)) => (path, text.bytes))
  scenarios.run(main, autostart: false, files: files, scene)
}

fn with_millbrook(scene: fn()) {
  with_inputs(millbrook.files(), millbrook.closures_csv, scene)
}

fn close(rows: Str) { write_file("closures.csv", millbrook.closures_file(rows)) }

fn update(rows: Str) {
  write_file("closures.csv", millbrook.closures_file(rows, millbrook.update_columns))
}

pub const command: Str = "depot closures.csv --date 2027-01-08"
const example_pages: Str = embed "../examples/pages.txt"

test "Millbrook's morning" with scenarios {
  with_millbrook(() => {
    expect run_command(command) == CommandResult { stdout: example_pages }
  })
}

test "a morning with no closures has just a summary" with scenarios {
  with_millbrook(() => {
    close("")
    result = run_command("depot closures.csv")
    expect result.exit_code == 0 and not result.stdout.has('\u{c}')
    expect result.stdout.contains("Trips changed: 0 of 13\n")
  })
}

test "a trip that's cut short is flagged to the dispatcher and the driver" with scenarios {
  with_millbrook(() => {
    close("Station Approach,,,13:00,14:00,")
    result = run_command(command)
    expect result.exit_code == 1
    expect result.stdout.contains("ACTION NEEDED: No way round for 2 trips")
    expect result.stdout.contains("13:00  7 to Hospital         CUT SHORT, misses 1 stop\n")
    expect result.stdout.contains("START at Library (111) in High Street. Call control")
    expect result.stdout.contains("END at Library (112) in High Street. Call control")
    expect result.stdout.contains("BUS STOP NOTICE: Railway Station (101)")
  })
}

test "a cancelled trip is flagged, and all its stops get notices" with scenarios {
  with_millbrook(() => {
    close("High Street,,,13:00,13:10,\nHospital Road,,,13:00,13:10,")
    result = run_command(command)
    expect result.exit_code == 1
    expect result.stdout.contains("13:00  7 to Hospital         CANCELLED: call control\n")
    expect result.stdout.count("BUS STOP NOTICE") == 5
  })
}

test "a circular route's sheet says which visit to a stop it means" with scenarios {
  with_millbrook(() => {
    write_file(
      "depot/routes.csv",
      millbrook.routes_csv + "loop,9,Circular,H0 101@0 H1 111@2 H2 N2 N1 H1 111@9 H2 H3 131@13 H4",
    )
    write_file("depot/trips.csv", millbrook.trips_csv + "D4,Dev,single-decker,loop,08:00")
    expect run_command(command).stdout
      .contains("Call at Library (111) in High Street [visit 2 of 2].")
  })
}

test "of two stops between the same junctions, the sheet and notices use the nearer"
    with scenarios {
  with_millbrook(() => {
    write_file("depot/stops.csv", millbrook.stops_csv + "113,Bank,H1,H2,350\n133,School,H3,H4,300")
    write_file(
      "depot/routes.csv",
      millbrook.routes_csv + "local,8,School,H1 111@0 113@1 H2 121@3 H3 131@5 133@6 H4",
    )
    write_file("depot/trips.csv", millbrook.trips_file("D,Dev,single-decker,local,8:00"))
    pages = run_command(command).stdout
    expect pages.contains(
      "1. Call at Bank (113) in High Street.\n   2. After 50 m, leave your route"
    )
    expect pages.contains("After 120 m, call at Town Hall (131).")
    expect pages.contains("Please use Bank (113) in High Street, about 200 m west of here.")
  })
}

test "trips that share a diversion are told of each closure that causes it" with scenarios {
  with_millbrook(() => {
    close("High Street,H2,H3,07:30,07:40,gas leak\nHigh Street,H2,H3,08:30,08:40,parade")
    expect run_command(command).stdout.contains("""
      Trips:   07:30, 08:30
      Closed:  High Street between junction H2 and junction H3, 07:30 to 07:40 (gas
               leak)
      Closed:  High Street between junction H2 and junction H3, 08:30 to 08:40
               (parade)
      """)
  })
}

test "a driver whose detour is quick is told to wait for a street to reopen" with scenarios {
  with_millbrook(() => {
    write_file("depot/routes.csv", millbrook.routes_csv + millbrook.loop_route)
    write_file(
      "depot/trips.csv",
      millbrook.trips_file("D,Dev,single-decker,loop,8:00\nD,Dev,single-decker,loop,9:00"),
    )

    // Without its loop, the 08:00 is at West Street in two minutes. It isn't due there until 08:20.
    close("Canal Road,,,,,\nHigh Street,,,,,\nWest Street,H1,S1,07:00,08:19,")
    pages = run_command(command).stdout.words().list().join(" ")
    expect pages.contains(
      "After 350 m, WAIT until 08:19 for the street to reopen, then leave your route: turn RIGHT"
    )
    expect pages.count("WAIT") == 1 and pages.contains("09:00 9 to Town DIVERSION 2")
  })
}

test "each trip is planned with the rows that are listed when it departs" with scenarios {
  with_millbrook(() => {
    update("Park Road,,,,,,06:00,\nHigh Street,H2,H3,,,,07:45,08:15")
    pages = run_command(command).stdout
    expect pages.contains("""
      Closures
      --------
        - Added at 06:00: Park Road, all day: in the way of 0 trips
        - Removed at 08:15: High Street between junction H2 and junction H3, all
          day: in the way of 2 trips

      Duty D1: Ann Okafor
      -------------------
        07:45  7 to Railway Station  misses 2 stops, up to 3 min late

      Duty D2: Ben Hartley
      --------------------
        08:00  7 to Hospital  misses 1 stop, up to 2 min late
      """)
    expect pages.contains("Trips changed: 2 of 13\n")
  })
}

test "every page's date gives the latest update, by its reader's clock" with scenarios {
  with_millbrook(() => {
    (now, for_passengers) = each(
      ("23:59", "23:59"),
      ("24:00", "Saturday 00:00"),
      ("25:10", "Saturday 01:10"),
      ("47:59", "Saturday 23:59"),
    )
    update("High Street,H2,H3,,,,06:00,{now}")
    pages = run_command(command).stdout.split_text("\u{c}\n").list()
    expect pages.size == 9 and pages.count(page => page.starts_with("BUS STOP NOTICE")) == 5
    for page in pages {
      updated = if page.starts_with("BUS STOP NOTICE") { for_passengers } else { now }
      expect page.lines()[1] == "Friday 8 January 2027, updated {updated}"
    }
  })
}

test "calls that are as urgent go by the order of the duties, and come before other action"
    with scenarios {
  with_millbrook(() => {
    write_file(
      "depot/trips.csv",
      """
        duty,driver,bus,route_id,departs
        D9,Ann,single-decker,7-out,24:00
        D10,Ben,single-decker,7-out,24:00
        D2,Carys,single-decker,7-out,24:30
        """,
    )
    update("Hospital Road,,,,,,24:01,")
    result = run_command(command)
    expect result.exit_code == 1 and result.stdout.contains("""
      Duties with a sheet: 1 of 3

      ACTION NEEDED: Call Ann, duty D9, on the 24:00 7 to Hospital. After Town Hall
                     (131), due 24:06, it may meet Hospital Road, all day.

      ACTION NEEDED: Call Ben, duty D10, on the 24:00 7 to Hospital. After Town Hall
                     (131), due 24:06, it may meet Hospital Road, all day.

      ACTION NEEDED: No way round for 1 trip
      """)
  })
}

test "--changes asks for action on a long delay only if that trip has changed" with scenarios {
  with_millbrook(() => {
    // Moving Orchard Road makes the double-decker's way round 8 km longer.
    write_file(
      "depot/junctions.csv",
      millbrook.junctions_csv.replace(",-400\n", ",-4400\n").replace(",-800", ",-4800"),
    )
    write_file("depot/trips.csv", millbrook.trips_file("D,Dev,double-decker,7-out,9:00"))
    (added, needs_action) = each(("07:00", false), ("08:00", true))
    update("High Street,H2,H3,,,,{added},\nFoundry Lane,,,20:00,,,08:00,")
    expect run_command(command).stdout.contains("1 trip may run over 15 min late")

    result = run_command("{command} --changes")
    expect result.stdout.contains("LONG DELAY") == needs_action
    expect result.exit_code == (if needs_action { 1 } else { 0 })
  })
}

test "--changes is refused if there's no update" with scenarios {
  with_millbrook(() => {
    update("High Street,Mill Lane,Foundry Lane,07:00,10:00,burst water main,,")
    expect run_command("{command} --changes") == CommandResult {
      exit_code: 2,
      stderr: "diversions: --changes needs an update, but no closure has an added or a removed time\n",
    }
  })
}

test "a row that's removed as soon as it's added prints no pages" with scenarios {
  with_millbrook(() => {
    update("High Street,Mill Lane,Foundry Lane,07:00,10:00,burst water main,08:00,08:00")
    expect run_command(command) == CommandResult {
      exit_code: 2,
      stderr: "diversions: closures.csv, line 2: a row has to be removed after it's added "
        + "(1 a.m. tonight is 25:00)\n",
    }
  })
}

test "a mistake in the input prints no pages" with scenarios {
  with_millbrook(() => {
    close("Park Road,,,,,\nHihg Street,,,,,")
    expect run_command(command) == CommandResult {
      exit_code: 2,
      stderr: "diversions: closures.csv, line 3: there's no street called Hihg Street\n",
    }

    expect run_command("depot x")
      == CommandResult { exit_code: 2, stderr: "diversions: \"x\": no such file or folder\n" }
    expect run_command("{command} --stop-worth 0").exit_code == 2
  })
}

// Swaps one byte of one file for another from the same file, so that many results still parse.
test "damaged input is planned or refused, and never crashes" (which: u8, to: u16, from: u16)
    with scenarios {
  depot = millbrook.files()
  files = input_files(depot, millbrook.closures_csv)
  (path, text) = files[Int(which) % files.size]
  var damaged = copy text.bytes
  damaged[Int(to) % text.size] = text.bytes[Int(from) % text.size]
  with_millbrook(() => {
    write_file(path, damaged)
    result = run_command(command)
    if result.exit_code == 2 {
      expect result.stdout == "" and result.stderr.contains(".csv, line ")
    } else {
      expect result.exit_code == (if result.stdout.contains("ACTION NEEDED") { 1 } else { 0 })
      expect result.stdout.starts_with("DIVERSIONS") and result.stderr == ""
    }
  })
}

test "a reader that goes away ends the tool with 141" with scenarios {
  with_millbrook(() => {
    process = start_command(command)
    process.close_output()
    expect process.wait_for_exit(1m) == 141
  })
}
