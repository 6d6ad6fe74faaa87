// Reads the depot's CSV files, and says where a mistake in one is.
import csv
import unicode
import ./clock

// What's wrong with the row that's being read.
pub data Mistake { message: Text }

pub data InputError { file: Text, line: Int, message: Text }

pub InputError is Shown {
  fn text(self) -> Text { "{@file}, line {@line}: {@message}" }
}

// Names go on the printed pages, where a line break or a form feed would forge a line or a page.
pub type Name = Text
  where is_printable(it) and not it.is_blank(), "can't be blank or hold control characters"

// A name, or nothing but spaces.
pub type NameOrBlank = Text where is_printable(it), "can't hold control characters"

fn is_printable(text: Str) -> Bool { not text.chars.any(char => char.is_unsafe_to_print()) }

// Splits a cell at spaces of every kind. Unicode doesn't count the two that have no width, but a
// stray one is the hardest of all to see.
pub fn words_in(cell: Str) -> List<Str> {
  unicode
    .split_where(cell, char => char.is_space() or char is '\u{200b}' | '\u{feff}')
    .filter(word => not word.is_empty())
}

// Calls `handle` with each row, and adds the file and line to its mistake. The file may lack the
// `optional` columns.
pub fn each_row<Row: csv.Csv + Owned>(
  file: Str,
  text: Str,
  handle: fn(Row) fails Mistake,
  optional: [Str] = [],
) {
  var line = 1
  {
    var reader = csv.named_reader(text, ',')
    reader.rename_columns(name => name.trim().lower_ascii())

    // Without this, a closure typed with no heading above it would pass for a file with no rows.
    columns = csv.column_names<Row>().filter(column => not optional.has(column))
    if not columns.all(column => reader.names.has(column)) {
      fail Mistake { message: "the first line has to name the columns {columns.join(",")}" }
    }

    while reader.next() {
      line = reader.line
      if reader.row.all(cell => cell.is_blank()) { continue }
      handle(reader.decode<Row>(csv.RecordOptions { trim_cells: true, allow_missing: optional }))
    }
  } catch e {
    fail match e {
      Mistake(mistake) => InputError { file, line, message: mistake.message }
      csv.ParseError(error) => InputError {
        file,
        line: error.line,
        message: "{error.kind.message()}",
      }
      csv.RecordError(error) => InputError { file, line, message: describe(error) }
    }
  }
}

pub fn read_time(column: Str, cell: Str) -> Int {
  clock.parse(cell) else fail Mistake { message: "{column}: must be a time from 00:00 to 47:59" }
}

fn describe(error: csv.RecordError) -> Text {
  hint = if error.hint.is_empty() { "" } else { " ({error.hint})" }
  "{error.column}: {error.message}{hint}"
}
