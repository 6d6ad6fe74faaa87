import ./clock { minute }
import ./millbrook

// Closures of Park Road, each with these cells for `added` and `removed`.
fn rows(cells: [Str]) -> List<Closure> {
  millbrook.updating(cells.map(times => "Park Road,,,,,,{times}").join("\n"))
}

test "each time in either column is an update, whatever the order of the rows" {
  expect latest(rows([])) is none and latest(rows([","])) is none
  expect latest(rows(["0:00,"])) == Update { now: 0, previous: none }
  expect latest(rows([",0:09", "0:09,"])) == Update { now: 9 * minute, previous: none }
  expect latest(rows(["0:02,0:09", "0:09,", ",0:05", "0:01,"]))
    == Update { now: 9 * minute, previous: 5 * minute }
}
