// Reads the dispatcher's file of closures.
import csv
import ./closures { Closure, Period, RowNumber }
import ./streets { StreetMap }
import ./stretches { Street, Stretch, junctions_within, names_in }
import ./tables { Mistake, Name, NameOrBlank }

data ClosureRow {
  street: Name,
  one_end: NameOrBlank?,
  other_end: NameOrBlank?,
  from: Text?,
  until: Text?,
  reason: Name?,
  added: Text?,
  removed: Text?,
}

ClosureRow is csv.Csv { one_end as "between", other_end as "and" }

pub fn load(map: StreetMap, file: Str, text: Str) -> List<Closure> {
  var closures = List<Closure>()
  tables.each_row<ClosureRow>(
    file,
    text,
    row => closures.push(read_closure(map, row, closures.size)),
    optional: ["added", "removed"],
    other_columns: :refused,  // A misspelt `added` would pass for one that was left out.
  )
  closures
}

fn read_closure(map: StreetMap, row: ClosureRow, number: RowNumber) -> Closure {
  street = Street.named(map, row.street)
  period = read_period(row)
  (added, removed) = read_updates(row)
  stretch = read_stretch(map, street, row)
  Closure {
    row: number,
    place: stretch.place,
    links: Frozen.of(stretch.links),
    junctions: Frozen.of(junctions_within(map, stretch.links.keys())),
    period,
    reason: row.reason,
    added,
    removed,
  }
}

fn read_stretch(map: StreetMap, street: Street, row: ClosureRow) -> Stretch {
  match (unless_blank(row.one_end), unless_blank(row.other_end)) {
    (none, none) => street.whole()
    (some(one), some(other)) => street.between(map, one, other)
    (some(list), none) if names_in(map, list).size >= 2 => street.along(map, names_in(map, list))
    else => fail Mistake {
      message: "give both ends of the closure, or neither for the whole street",
    }
  }
}

fn unless_blank(cell: NameOrBlank?) -> Text? {
  if cell is some(text) and not text.is_blank() { text } else { none }
}

fn read_period(row: ClosureRow) -> Period {
  from = if row.from is some(cell) { tables.read_time("from", cell) } else { 0 }
  cell = row.until else return Period { from, until: none }
  until = tables.read_time("until", cell)
  if until <= from {
    fail Mistake { message: "the closure has to end after it begins (1 a.m. tonight is 25:00)" }
  }

  Period { from, until }
}

// When a row was added, and when it was removed.
fn read_updates(row: ClosureRow) -> (Int?, Int?) {
  added = row.added.map(cell => tables.read_time("added", cell))
  removed = row.removed.map(cell => tables.read_time("removed", cell))
  if removed is some(time) and time <= (added else 0) {
    fail Mistake { message: "a row has to be removed after it's added (1 a.m. tonight is 25:00)" }
  }

  (added, removed)
}
