// Whole mornings that the owner has checked, with the pages that they print in test/pages.
import server/scenarios { CommandResult, run_command }
import ./depots { Files }
import ./main { command, with_inputs }
import ./millbrook { closures_file, trips_file, update_columns }

// Runs the real main on a depot that has just these trips, and checks all that it prints.
fn check_morning(
  depot: Files,
  trips: [Text],
  closed: [Str],
  expected: CommandResult,
  more_columns: [Str] = [],
  options: Str = "",
) {
  with_trips = Files { ..depot, trips: trips_file(trips.join("\n")) }
  with_inputs(with_trips, closures_file(closed.join("\n"), more_columns), () => {
    expect run_command("{command} {options}".trim()) == expected
  })
}

// The start of a row of trips.csv, up to its time.
const ann: Str = "D1,Ann Okafor,double-decker,7-out"
const ben: Str = "D2,Ben Hartley,single-decker,7-out"
const carys: Str = "D3,Carys Wynn,single-decker,12-out"

// The rows of trips.csv for a duty that drives one route at each of these times.
fn trips_at(duty_and_route: Str, times: Str) -> List<Text> {
  times.words().map(time => "{duty_and_route},{time}")
}

const resurfacing: Str = "High Street,Mill Lane,Foundry Lane,,,resurfacing"

// ---- Reading the files ----

fn refusal(message: Str) -> CommandResult {
  CommandResult { exit_code: 2, stderr: "diversions: closures.csv, {message}\n" }
}

test "a misspelt heading is refused, so that no call is lost" with scenarios {
  check_morning(
    millbrook.files(),
    trips: ["D1,Ann Okafor,double-decker,7-out,07:30"],
    closed: ["High Street,Mill Lane,Foundry Lane,07:33,10:00,fire,07:31"],
    refusal(
      "line 1: there's no column called \"added at\": the first line has to name the columns "
        + "street,between,and,from,until,reason, and may name added,removed"
    ),
    more_columns: ["added at"],
  )
}

test "a time under a blank heading is refused" with scenarios {
  check_morning(
    millbrook.files(),
    trips_at(ann, "07:30"),
    closed: ["High Street,Mill Lane,Foundry Lane,07:33,10:00,fire,07:31"],
    refusal("line 2: column 7 has no heading, so it has to be blank"),
    more_columns: [""],
  )
}

test "a duty whose trips overlap is refused" with scenarios {
  check_morning(
    millbrook.files(),
    trips: ["{ben},08:00", "D2,Ben Hartley,single-decker,7-in,08:08"],
    closed: [resurfacing],
    CommandResult {
      exit_code: 2,
      stderr: "diversions: trips.csv, line 3: duty D2's trips at 08:00 and 08:08 overlap\n",
    },
  )
}

const stray_spaces_pages: Str = embed "../test/pages/stray_spaces.txt"

test "a stray space in the map doesn't leave part of a closed street open" with scenarios {
  var depot = millbrook.files()
  depot.streets = depot.streets
    .replace("Canal Road,N1", "Canal\u{a0}Road,N1")
    .replace("Canal Road,N2", "Canal  Road,N2")
  check_morning(
    depot,
    trips: ["D2,Ben Hartley,single-decker,7-out,08:00"],
    closed: [
      "Canal Road,,,,,resurfacing,",
      "High Street,Mill Lane,Foundry Lane,07:00,10:00,burst water main,",
    ],
    CommandResult { stdout: stray_spaces_pages },
    more_columns: [""],
  )
}

// High Street has a crescent of the same name, from H1 to H2.
fn with_crescent() -> Files {
  var depot = millbrook.files()
  depot.junctions += "R,200,-40"
  depot.streets += "High Street,H1 R H2,,"
  depot
}

test "a closure that could go by a crescent is refused, with a list of junctions to give"
    with scenarios {
  check_morning(
    with_crescent(),
    trips: ["{carys},14:15"],
    closed: ["High Street,West Street,Foundry Lane,14:00,15:00,parade"],
    refusal(
      "line 2: High Street runs more than one way between West Street and Foundry Lane, "
        + "so list the junctions of each way in a row of its own: "
        + "leave `and` blank, and make `between` a list such as H1 H2 H3"
    ),
  )
}

const crescent_pages: Str = embed "../test/pages/crescent.txt"

test "a list of junctions shuts those between its ends" with scenarios {
  check_morning(
    with_crescent(),
    trips: ["{carys},14:15"],
    closed: ["High Street,H1 H2 H3,,14:00,15:00,parade", "High Street,H1 R H2,,14:00,15:00,parade"],
    CommandResult { stdout: crescent_pages },
  )
}

test "a list that leaves its street is refused" with scenarios {
  check_morning(
    with_crescent(),
    trips: ["{carys},14:15"],
    closed: ["High Street,H1 H2 N2,,14:00,15:00,parade"],
    refusal("line 2: N2 isn't next to H2 on High Street"),
  )
}

// ---- Shut junctions ----

const parade_pages: Str = embed "../test/pages/parade.txt"

test "a detour doesn't cross a parade" with scenarios {
  check_morning(
    millbrook.files(),
    trips: ["D3,Carys Wynn,single-decker,12-out,14:15"],
    closed: ["High Street,,,14:00,15:00,parade"],
    CommandResult { stdout: parade_pages },
  )
}

// Route 5 only crosses High Street, which it does four minutes into its trip.
fn with_route_5() -> Files {
  var depot = millbrook.files()
  depot.stops += "251,Mill Yard,H2,N2,150"
  depot.routes += "5-out,5,College,S5 201@0 S2 211@3 H2 251@5 N2 N3 231@8 N4 241@10 N5"
  depot
}

fn route_5_trips() -> List<Text> {
  trips_at("D4,Dev Rao,single-decker,5-out", "13:55 14:56")
    + trips_at("D5,Eve Marsh,single-decker,5-out", "13:56 14:55")
}

const fair_pages: Str = embed "../test/pages/fair.txt"

test "a route that only crosses a closure is diverted while that's in force" with scenarios {
  check_morning(
    with_route_5(),
    route_5_trips(),
    closed: ["High Street,West Street,Foundry Lane,14:00,15:00,fair"],
    CommandResult { stdout: fair_pages },
  )
}

const fair_with_crossing_pages: Str = embed "../test/pages/fair_with_crossing.txt"

test "two closures that meet end to end leave a crossing open" with scenarios {
  closed = [
    "High Street,West Street,Mill Lane,14:00,15:00,fair",
    "High Street,Mill Lane,Foundry Lane,14:00,15:00,fair",
  ]

  check_morning(with_route_5(), route_5_trips(), closed, CommandResult {
    stdout: fair_with_crossing_pages,
  })
}

const night_market_pages: Str = embed "../test/pages/night_market.txt"

test "a diverted bus waits for a junction to reopen, by the depot's clock" with scenarios {
  check_morning(
    millbrook.files(),
    trips: ["D3,Carys Wynn,single-decker,12-out,24:56"],
    closed: [
      "High Street,West Street,Foundry Lane,22:00,25:00,night market",
      "High Street,Mill Lane,Foundry Lane,,,gas leak",
    ],
    CommandResult { stdout: night_market_pages },
  )
}

// ---- Detours and their delays ----

const stop_worth_pages: Str = embed "../test/pages/stop_worth.txt"

test "--stop-worth sends a bus further round, to keep a stop" with scenarios {
  check_morning(
    millbrook.files(),
    trips_at(ann, "08:00"),
    closed: [resurfacing],
    CommandResult { stdout: stop_worth_pages },
    options: "--stop-worth 1000",
  )
}

const late_start_pages: Str = embed "../test/pages/late_start.txt"

test "a trip that starts at its second stop still goes round a later closure" with scenarios {
  check_morning(
    millbrook.files(),
    trips_at(ben, "08:00"),
    closed: [resurfacing, "Station Approach,,,07:30,08:30,gas leak"],
    CommandResult { exit_code: 1, stdout: late_start_pages },
  )
}

const fork_pages: Str = embed "../test/pages/fork.txt"

test "a driver who leaves the route at a fork is told which side to keep to" with scenarios {
  var depot = millbrook.files()
  depot.junctions += "L,600,100"
  depot.streets += "Tanner Row,H2 L H3,,"
  check_morning(depot, trips_at(ben, "08:00"), [resurfacing], CommandResult { stdout: fork_pages })
}

const divided_street_pages: Str = embed "../test/pages/divided_street.txt"

test "a detour doesn't go up one half of a divided street and down the other" with scenarios {
  var depot = millbrook.files()
  depot.junctions += "F,796,125"
  depot.streets = depot.streets.replace("Foundry Lane,H3 N3,,", "Foundry Lane,H3 N3 F H3,yes,")
  check_morning(
    depot,
    trips: ["D2,Ben Hartley,single-decker,12-out,11:15"],
    closed: ["Canal Road,N3,N4,11:00,12:00,crane lift"],
    CommandResult { stdout: divided_street_pages },
  )
}

// When Main Street floods, the only way round is over the hill, which takes 17 minutes.
//
//      E-------F
//      |   K   |
//      |   |   |
//  A---B---H---C---D   Main Street
//          |
//          G
fn hill_town() -> Files {
  Files {
    junctions: """
      junction,east,north
      A,0,0
      B,200,0
      C,600,0
      D,800,0
      E,200,1925
      F,600,1925
      G,400,-400
      H,400,0
      K,400,400
      """,
    streets: """
      street,junctions,one_way,height_limit
      Main Street,A B H C D,,
      Hill Road,B E,,
      Top Road,E F,,
      Dale Road,F C,,
      Ferry Lane,G H K,,
      """,
    banned_turns: "from,via,to",
    stops: """
      stop,name,from,to,metres
      1,Depot Gate,A,B,100
      2,Square,C,D,100
      3,Ferry,G,H,50
      4,Chapel,G,H,300
      5,School,H,K,300
      """,
    routes: """
      id,route,towards,path
      slow,1,Square,A 1@0 B H C 2@3 D
      fast,X1,Square,A 1@0 B H C 2@2 D
      lane,2,School,G 3@0 4@1 H 5@3 K
      """,
    buses: "bus,height\nsingle-decker,3.1",
    trips: "",
  }
}

const flood: Str = "Main Street,Hill Road,Dale Road,,,flood"
const long_delay_pages: Str = embed "../test/pages/long_delay.txt"

test "a trip that may be over 15 minutes late needs action, and one of just 15 doesn't"
    with scenarios {
  check_morning(
    hill_town(),
    trips: ["D1,Ann Okafor,single-decker,slow,08:00", "D1,Ann Okafor,single-decker,fast,09:00"],
    closed: [flood],
    CommandResult { exit_code: 1, stdout: long_delay_pages },
  )
}

const flood_pages: Str = embed "../test/pages/flood.txt"

test "a side street's trip ends short of a flood, and a delay that's handed on counts as long"
    with scenarios {
  check_morning(
    hill_town(),
    trips: [
      "D1,Ann Okafor,single-decker,slow,08:00",
      "D1,Ann Okafor,single-decker,slow,08:17",
      "D1,Ann Okafor,single-decker,fast,10:00",
      "D2,Ben Hartley,single-decker,lane,08:00",
    ],
    closed: [flood],
    CommandResult { exit_code: 1, stdout: flood_pages },
  )
}

fn quay_town() -> Files {
  Files {
    junctions: """
      junction,east,north
      A,0,0
      F,0,200
      B,200,0
      G,200,200
      C,400,0
      H,400,200
      D,600,0
      J,600,200
      L,600,400
      E,800,0
      K,800,200
      """,
    streets: """
      street,junctions,one_way,height_limit
      Quay Road,B A,,
      West Hill,A F,,
      Back Lane,F G,,
      Quay Road,B C,,
      Cross Road,H B,,
      Back Lane,H G,,
      Quay Road,D C,,
      Short Street,H C,,
      Cross Road,L H,,
      Quay Road,D E,,
      Park Street,J D,,
      Park Street,L J,,
      East Hill,E K,,
      """,
    banned_turns: "from,via,to",
    stops: """
      stop,name,from,to,metres
      1,East Hill,K,E,94
      2,Quay,B,A,170
      3,Lighthouse,A,F,59
      4,Dairy,G,H,169
      5,Dairy Gate,G,H,172
      6,Park,L,J,168
      7,Baths,J,D,60
      8,Fish Market,D,C,170
      """,
    routes: "id,route,towards,path\nr0,1,Lighthouse,K 1@0 E D C B 2@3 A 3@3 F G 4@5 5@5 H L 6@7 "
      + "J 7@8 D 8@9 C B 2@11 A 3@11 F",
    buses: "bus,height\nmini,2.8",
    trips: "",
  }
}

const quay_pages: Str = embed "../test/pages/quay.txt"

// The search mustn't drop a way that has lost no time for one that's cheaper and already late.
test "a bus that needs two detours keeps its delay short enough for the second" with scenarios {
  check_morning(
    quay_town(),
    trips: ["D2,Ben Hartley,mini,r0,07:23"],
    closed: ["Quay Road,B,A,07:35,,", "Quay Road,C,B,07:23,,"],
    CommandResult { stdout: quay_pages },
  )
}

// ---- Circular routes ----

const loop_pages: Str = embed "../test/pages/loop.txt"

test "a bus that only comes back to a stop to end its trip has already left it" with scenarios {
  var depot = millbrook.files()
  depot.stops += "271,Almshouses,H1,S1,100\n272,Orchard Corner,S1,S2,200"
  depot.routes += "loop,9,Library,H2 112@0 H1 271@2 S1 272@4 S2 211@6 H2 112@8 H1"
  check_morning(
    depot,
    trips: ["D6,Fay Lund,single-decker,loop,09:00"],
    closed: ["West Street,H1,S1,,,trench"],
    CommandResult { stdout: loop_pages },
  )
}

// Route C starts and ends at Library (111).
fn with_circle() -> Files {
  var depot = millbrook.files()
  depot.routes += "c,C,Circle,H1 111@0 H2 121@2 H3 131@4 H4 N4 N3 N2 N1 H1 111@14 H2"
  depot
}

const circle_trip: Str = "D4,Dev Patel,single-decker,c,07:00"
const circle_cut_short_pages: Str = embed "../test/pages/circle_cut_short.txt"

test "a circular route is cut short, and not sent straight back to its first stop" with scenarios {
  check_morning(
    with_circle(),
    trips: [circle_trip],
    closed: ["East Street,,,,,gas leak", "Foundry Lane,,,,,gas leak"],
    CommandResult { exit_code: 1, stdout: circle_cut_short_pages },
  )
}

const circle_diverted_pages: Str = embed "../test/pages/circle_diverted.txt"

test "a circular route goes the long way round, so as to serve its other stops" with scenarios {
  check_morning(
    with_circle(),
    trips: [circle_trip],
    closed: ["Canal Road,Mill Lane,East Street,,,resurfacing"],
    CommandResult { stdout: circle_diverted_pages },
  )
}

const circle_in_a_hurry_pages: Str = embed "../test/pages/circle_in_a_hurry.txt"

test "a circular route takes a quicker way round, to be back before its first stop closes"
    with scenarios {
  check_morning(
    with_circle(),
    trips: ["D4,Dev Rao,single-decker,c,07:00"],
    closed: [
      "Canal Road,Mill Lane,East Street,,,resurfacing",
      "High Street,West Street,Mill Lane,07:15,,market",
    ],
    CommandResult { stdout: circle_in_a_hurry_pages },
  )
}

const circles_of_one_stop_pages: Str = embed "../test/pages/circles_of_one_stop.txt"

test "a trip that can reach just one stop runs only if its route has no other" with scenarios {
  var depot = millbrook.files()
  depot.routes += "two,8,Market Cross,H1 111@0 H2 N2 N1 H1 111@8 H2 121@10 H3\n"
  depot.routes += "one,9,Circle,H1 111@0 H2 H3 N3 N2 N1 H1 111@12 H2"
  check_morning(
    depot,
    trips: ["D4,Dev Rao,single-decker,two,07:00", "D4,Dev Rao,single-decker,one,08:00"],
    closed: [resurfacing],
    CommandResult { exit_code: 1, stdout: circles_of_one_stop_pages },
  )
}

// ---- Runs of times on notices ----

const five_times_pages: Str = embed "../test/pages/five_times.txt"
const four_times_pages: Str = embed "../test/pages/four_times.txt"

test "a notice gives five times as a run, and lists four" with scenarios {
  (until, pages) = each(("09:20", five_times_pages), ("08:50", four_times_pages))
  check_morning(
    millbrook.files(),
    trips_at(ben, "06:30 07:00 07:30 08:00 08:30 09:00 09:30"),
    closed: ["High Street,Mill Lane,Foundry Lane,07:00,{until},burst water main"],
    CommandResult { stdout: pages },
  )
}

const runs_by_line_pages: Str = embed "../test/pages/runs_by_line.txt"

test "each line of a notice has its own run, however uneven its times" with scenarios {
  trips = trips_at(ann, "07:00 07:20 07:45 08:30 09:00 10:00")
    + trips_at(ben, "11:00 11:30 12:00 12:30 13:00")
    + trips_at(carys, "08:15 10:15 12:15")
  check_morning(millbrook.files(), trips, [resurfacing], CommandResult {
    stdout: runs_by_line_pages,
  })
}

const lines_of_three_pages: Str = embed "../test/pages/lines_of_three.txt"

test "two lines of three times don't make a run" with scenarios {
  trips = trips_at(ann, "07:00 07:30 08:00") + trips_at(ben, "11:00 11:30 12:00")
  check_morning(millbrook.files(), trips, [resurfacing], CommandResult {
    stdout: lines_of_three_pages,
  })
}

const two_runs_pages: Str = embed "../test/pages/two_runs.txt"

test "a bus that calls between two closures parts the times into two runs" with scenarios {
  check_morning(
    millbrook.files(),
    trips_at(ben, "07:00 08:00 09:00 10:00 11:00 12:00 13:00 14:00 15:00 16:00 17:00"),
    closed: [
      "High Street,Mill Lane,Foundry Lane,07:00,12:00,resurfacing",
      "High Street,Mill Lane,Foundry Lane,13:00,18:00,resurfacing",
    ],
    CommandResult { stdout: two_runs_pages },
  )
}

const run_through_midnight_pages: Str = embed "../test/pages/run_through_midnight.txt"

test "a run through midnight stays on the public's clock" with scenarios {
  check_morning(
    millbrook.files(),
    trips_at(ben, "22:50 23:10 23:30 23:50 24:10 24:30"),
    closed: ["High Street,Mill Lane,Foundry Lane,23:00,,night works,23:00,"],
    CommandResult { stdout: run_through_midnight_pages },
    more_columns: update_columns,
  )
}

const cancelled_run_pages: Str = embed "../test/pages/cancelled_run.txt"

test "cancelled buses make a run like any others" with scenarios {
  trips = trips_at("D2,Ben Hartley,single-decker,7-in", "08:15")
    + trips_at(carys, "09:15 10:15 11:15 12:15 13:15")
  closed = [
    "Church Street,,,09:00,14:00,parade",
    "Foundry Lane,,,09:00,14:00,parade",
    "Canal Road,,,09:00,14:00,parade",
    "East Street,,,09:00,14:00,parade",
  ]

  check_morning(millbrook.files(), trips, closed, CommandResult {
    exit_code: 1,
    stdout: cancelled_run_pages,
  })
}

// ---- Updates ----

const fair_overruns_pages: Str = embed "../test/pages/fair_overruns.txt"

test "a diverted bus that could be early for a fair that overruns needs a call" with scenarios {
  check_morning(
    millbrook.files(),
    trips: ["D3,Carys Wynn,single-decker,12-out,14:57"],
    closed: [
      "High Street,Mill Lane,Foundry Lane,,,gas leak,,",
      "High Street,West Street,Foundry Lane,14:00,15:00,fair,,14:58",
      "High Street,West Street,Foundry Lane,14:00,15:01,fair,14:58,",
    ],
    CommandResult { exit_code: 1, stdout: fair_overruns_pages },
    more_columns: update_columns,
  )
}

fn all_trips() -> List<Text> { millbrook.trips_csv.lines()[1..].map(row => copy row) }

const overrun_changes: Str = embed "../test/pages/changes_overrun.txt"

test "a closure that overruns reprints the pages of the trips that it now reaches" with scenarios {
  closed = [
    "High Street,Mill Lane,Foundry Lane,07:00,10:00,burst water main,,09:30",
    "Canal Road,Foundry Lane,East Street,11:00,12:00,crane lift,,",
    "High Street,Mill Lane,Foundry Lane,07:00,13:10,burst water main,09:30,",
  ]

  check_morning(
    millbrook.files(),
    all_trips(),
    closed,
    CommandResult { stdout: overrun_changes },
    more_columns: update_columns,
    options: "--changes",
  )
}

const early_end_changes: Str = embed "../test/pages/changes_early_end.txt"

test "a closure that ends early withdraws the pages whose trips are over" with scenarios {
  closed = [
    "High Street,Mill Lane,Foundry Lane,07:00,10:00,burst water main,08:20",
    "Canal Road,Foundry Lane,East Street,11:00,12:00,crane lift,",
  ]

  check_morning(
    millbrook.files(),
    all_trips(),
    closed,
    CommandResult { stdout: early_end_changes },
    more_columns: ["removed"],
    options: "--changes",
  )
}

const fire_changes: Str = embed "../test/pages/changes_fire.txt"

test "a fire diverts the bus that's yet to leave, and calls those heading into it" with scenarios {
  trips: List<Text> = [
    "D1,Ann Okafor,single-decker,12-out,09:15",
    "D2,Ben Hartley,single-decker,12-out,09:10",
    "D3,Carys Wynn,single-decker,12-out,09:08",
    "D4,Dev Rao,single-decker,12-out,09:18",
  ]

  closed = ["Canal Road,Foundry Lane,East Street,09:00,12:00,fire,09:18"]
  check_morning(
    millbrook.files(),
    trips,
    closed,
    CommandResult { exit_code: 1, stdout: fire_changes },
    more_columns: ["added"],
    options: "--changes",
  )
}

const handed_on_changes: Str = embed "../test/pages/changes_handed_on.txt"

test "a bus that has left keeps its detour when the street reopens, and hands on its delay"
    with scenarios {
  trips: List<Text> = [
    "D1,Ann Okafor,double-decker,7-out,07:00",
    "D1,Ann Okafor,double-decker,7-out,07:30",
    "D1,Ann Okafor,double-decker,7-in,07:40",
  ]

  closed = ["High Street,Mill Lane,Foundry Lane,07:00,10:00,burst water main,07:20,07:31"]
  check_morning(
    millbrook.files(),
    trips,
    closed,
    CommandResult { stdout: handed_on_changes },
    more_columns: update_columns,
    options: "--changes",
  )
}

const same_trips_changes: Str = embed "../test/pages/changes_same_trips.txt"

test "an altered row that changes no trip reprints nothing, and needs no action" with scenarios {
  trips: List<Text> = ["D3,Carys Wynn,single-decker,7-out,13:00"]
  closed = [
    "Station Approach,,,12:00,16:00,resurfacing,,11:00",
    "Station Approach,,,12:00,14:00,resurfacing,11:00,",
  ]

  check_morning(
    millbrook.files(),
    trips,
    closed,
    CommandResult { stdout: same_trips_changes },
    more_columns: update_columns,
    options: "--changes",
  )
}

const midnight_changes: Str = embed "../test/pages/changes_at_midnight.txt"

test "an update at midnight reprints a notice with its run, and the next day's name"
    with scenarios {
  trips = trips_at(ben, "23:10 23:30 23:50 24:10 24:30 24:50 25:10")
  closed = [
    "High Street,Mill Lane,Foundry Lane,23:00,24:20,night works,,24:00",
    "High Street,Mill Lane,Foundry Lane,23:00,25:00,night works,24:00,",
  ]

  expected = CommandResult { stdout: midnight_changes }
  check_morning(
    millbrook.files(),
    trips,
    closed,
    expected,
    more_columns: update_columns,
    options: "--changes",
  )
}
