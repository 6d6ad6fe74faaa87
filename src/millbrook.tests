// The example town, for other tests to use. README.md has its map.
import ./closures { Closure }
import ./courses { Course }
import ./depots { Depot, Files }
import ./streets { StreetMap }
import ./closure_file

pub const junctions_csv: Str = embed "../examples/millbrook/junctions.csv"
pub const streets_csv: Str = embed "../examples/millbrook/streets.csv"
pub const banned_turns_csv: Str = embed "../examples/millbrook/banned_turns.csv"
pub const stops_csv: Str = embed "../examples/millbrook/stops.csv"
pub const routes_csv: Str = embed "../examples/millbrook/routes.csv"
pub const buses_csv: Str = embed "../examples/millbrook/buses.csv"
pub const trips_csv: Str = embed "../examples/millbrook/trips.csv"
pub const closures_csv: Str = embed "../examples/closures.csv"

pub fn map() -> StreetMap { streets.load(junctions_csv, streets_csv, banned_turns_csv) }

pub fn files() -> Files {
  Files {
    junctions: junctions_csv,
    streets: streets_csv,
    banned_turns: banned_turns_csv,
    stops: stops_csv,
    routes: routes_csv,
    buses: buses_csv,
    trips: trips_csv,
  }
}

pub fn depot() -> Depot { depots.load(files()) }

// A row for routes.csv. Its loop by Canal Road takes it from H1 back to H1, so a bus that leaves
// that out is far ahead of its timetable.
pub const loop_route: Str = "loop,9,Town,H0 101@0 H1 N1 N2 H2 112@18 H1 S1 S2 211@30 H2"

pub const update_columns: [Str] = ["added", "removed"]

// These rows below a line of headings: the six that every closures file has, and then any more.
pub fn closures_file(rows: Str, more_columns: [Str] = []) -> Text {
  more = more_columns.map(column => ",{column}").join("")
  "street,between,and,from,until,reason{more}\n{rows}"
}

pub fn trips_file(rows: Str) -> Text { "duty,driver,bus,route_id,departs\n{rows}" }

// Reads rows of a closures file, which come without the line of headings.
pub fn closing(rows: Str) -> List<Closure> {
  closure_file.load(map(), "closures.csv", closures_file(rows))
}

// The same, for rows that end with `added` and `removed`.
pub fn updating(rows: Str) -> List<Closure> {
  closure_file.load(map(), "closures.csv", closures_file(rows, update_columns))
}

// The junctions that a course passes, as in "H0 H1 H2".
pub fn path_of(course: Course, street_map: StreetMap) -> Text {
  ends = [street_map.links[course.legs[0].link].from]
    + course.legs.map(leg => street_map.links[leg.link].to)
  ends.map(id => street_map.junctions[id].name).join(" ")
}

// A depot whose only duty has these trips. Each is written as in "double 7-out 07:00", which is a
// double-decker on the route 7-out that departs at 07:00.
pub fn depot_with(trips: [Str], routes_added: Str = "") -> Depot {
  rows = trips.map(trip => {
    [decks, route_id, departs] = trip.words().list() else panic("{trip} isn't three words")
    "D1,Ann,{decks}-decker,{route_id},{departs}"
  })

  depots.load(Files {
    ..files(),
    routes: routes_csv + routes_added,
    trips: trips_file(rows.join("\n")),
  })
}
