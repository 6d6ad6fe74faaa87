// The example town, for other tests to use. README.md has its map.
import ./closures { Closure }
import ./courses { Course }
import ./depots { Depot, Files }
import ./streets { StreetMap }

pub const junctions_csv: Str = embed "../examples/millbrook/junctions.csv"
pub const streets_csv: Str = embed "../examples/millbrook/streets.csv"
pub const banned_turns_csv: Str = embed "../examples/millbrook/banned_turns.csv"
pub const stops_csv: Str = embed "../examples/millbrook/stops.csv"
pub const routes_csv: Str = embed "../examples/millbrook/routes.csv"
pub const buses_csv: Str = embed "../examples/millbrook/buses.csv"
pub const trips_csv: Str = embed "../examples/millbrook/trips.csv"
pub const closures_csv: Str = embed "../examples/closures.csv"

pub fn map() -> StreetMap { streets.load(junctions_csv, streets_csv, banned_turns_csv) }

pub fn files() -> Files {
  Files {
    junctions: junctions_csv,
    streets: streets_csv,
    banned_turns: banned_turns_csv,
    stops: stops_csv,
    routes: routes_csv,
    buses: buses_csv,
    trips: trips_csv,
  }
}

pub fn depot() -> Depot { depots.load(files()) }

// Reads rows of a closures file, which come without the line of column names.
pub fn closing(rows: Str) -> List<Closure> {
  closures.load(map(), "closures.csv", "street,between,and,from,until,reason\n{rows}")
}

// The same, for rows that end with `added` and `removed`.
pub fn updating(rows: Str) -> List<Closure> {
  closures.load(map(), "closures.csv", "street,between,and,from,until,reason,added,removed\n{rows}")
}

// The junctions that a course passes, as in "H0 H1 H2".
pub fn path_of(course: Course, street_map: StreetMap) -> Text {
  ends = [street_map.links[course.legs[0].link].from]
    + course.legs.map(leg => street_map.links[leg.link].to)
  ends.map(id => street_map.junctions[id].name).join(" ")
}

// A depot whose only duty has these trips, each written as in "double 7-out 07:00".
pub fn depot_with(trips: [Str], routes_added: Str = "") -> Depot {
  rows = trips.map(trip => "D1,Ann," + trip.replace("le ", "le-decker,").replace(" ", ","))
  depots.load(Files {
    ..files(),
    routes: routes_csv + routes_added,
    trips: "duty,driver,bus,route_id,departs\n{rows.join("\n")}",
  })
}
