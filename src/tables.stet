// Reads a CSV file, whether the depot's or the closures, and says where a mistake in it is.
import csv
import unicode
import ./clock

// What's wrong with the row that's being read.
pub data Mistake { message: Text }

pub data InputError { file: Text, line: Int, message: Text }

pub InputError is Shown {
  fn text(self) -> Text { "{@file}, line {@line}: {@message}" }
}

// Names go on the printed pages, where a line break or a form feed would forge a line or a page.
pub type Name = Text
  where is_printable(it) and not it.is_blank(), "can't be blank or hold control characters"

// A name, or nothing but spaces.
pub type NameOrBlank = Text where is_printable(it), "can't hold control characters"

fn is_printable(text: Str) -> Bool { not text.chars.any(char => char.is_unsafe_to_print()) }

// Splits a cell at spaces of every kind. Unicode doesn't count the two that have no width, but a
// stray one is the hardest of all to see.
pub fn words_in(cell: Str) -> List<Str> {
  unicode
    .split_where(cell, char => char.is_space() or char is '\u{200b}' | '\u{feff}')
    .filter(word => not word.is_empty())
}

// What to do about a column that the rows have no field for. If they're refused, so is any cell
// that isn't blank below a blank heading.
pub type OtherColumns = ignored | refused

// Calls `handle` with each row, and adds the file and line to its mistake. The file may lack the
// `optional` columns.
pub fn each_row<Row: csv.Csv + Owned>(
  file: Str,
  text: Str,
  handle: fn(Row) fails Mistake,
  optional: [Str] = [],
  other_columns: OtherColumns = :ignored,
) {
  required = csv.column_names<Row>().filter(column => not optional.has(column))
  var line = 1
  {
    if other_columns is :refused { check_no_other_headings(text, required, optional) }
    var reader = read_headings(text, required)
    while reader.next() {
      line = reader.line
      if reader.row.all(cell => cell.is_blank()) { continue }
      if other_columns is :refused { check_unheaded_cells(reader) }
      handle(reader.decode<Row>(csv.RecordOptions { trim_cells: true, allow_missing: optional }))
    }
  } catch e {
    fail match e {
      Mistake(mistake) => InputError { file, line, message: mistake.message }
      csv.ParseError(error) => InputError {
        file,
        line: error.line,
        message: "{error.kind.message()}",
      }
      csv.RecordError(error) => InputError { file, line, message: describe(error) }
    }
  }
}

fn read_headings(text: Str, required: [Text]) -> csv.Reader {
  var reader = csv.named_reader(text, ',')
  reader.rename_columns(column_of)

  // Without this, a row typed with no heading above it would pass for a file with no rows.
  if not required.all(column => reader.names.has(column)) {
    fail Mistake { message: rule_for_headings(required) }
  }

  reader
}

fn rule_for_headings(required: [Text]) -> Text {
  "the first line has to name the columns {required.join(",")}"
}

fn column_of(heading: Str) -> Text { heading.trim().lower_ascii() }

fn check_no_other_headings(text: Str, required: [Text], optional: [Str]) {
  var reader = csv.reader(text, ',')
  if not reader.next() { return }
  others = reader.row.filter(heading => {
    column = column_of(heading)
    not (heading.is_blank() or required.has(column) or optional.has(column))
  })

  if others.is_empty() { return }

  unknown = others.map(heading => "\"{heading.trim()}\"").join(" or ")
  allowed = if optional.is_empty() { "" } else { ", and may name {optional.join(",")}" }
  fail Mistake {
    message: "there's no column called {unknown}: {rule_for_headings(required)}{allowed}",
  }
}

fn check_unheaded_cells(reader: csv.Reader) {
  for at, heading in reader.names {
    if heading.is_blank() and not reader.row[at].is_blank() {
      fail Mistake { message: "column {at + 1} has no heading, so it has to be blank" }
    }
  }
}

pub fn read_time(column: Str, cell: Str) -> Int {
  clock.parse(cell) else fail Mistake { message: "{column}: must be a time from 00:00 to 47:59" }
}

fn describe(error: csv.RecordError) -> Text {
  hint = if error.hint.is_empty() { "" } else { " ({error.hint})" }
  "{error.column}: {error.message}{hint}"
}
