// The example town, for other tests to use. README.md has its map.
import ./streets { StreetMap }

pub const junctions_csv: Str = embed "../examples/millbrook/junctions.csv"
pub const streets_csv: Str = embed "../examples/millbrook/streets.csv"
pub const banned_turns_csv: Str = embed "../examples/millbrook/banned_turns.csv"
pub const stops_csv: Str = embed "../examples/millbrook/stops.csv"
pub const routes_csv: Str = embed "../examples/millbrook/routes.csv"

pub fn map() -> StreetMap { streets.load(junctions_csv, streets_csv, banned_turns_csv) }
