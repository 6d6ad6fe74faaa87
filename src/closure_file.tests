import ./clock
import ./millbrook { closures_file }

test "a closure with no heading above it isn't taken for an empty file" {
  needed = "the first line has to name the columns street,between,and,from,until,reason"
  (text, message) = each(
    (
      "Park Road,,,7:00,,",
      "there's no column called \"Park Road\" or \"7:00\": {needed}, and may name added,removed",
    ),
    ("street,from,until", needed),
    ("", needed),
  )
  expect ("{load(millbrook.map(), "x", text).size} rows" catch e { e.message }) == message
}

// Loads a closure of Park Road that has these further columns and cells.
fn park_road(columns: Str, cells: Str) -> List<Closure> {
  load(millbrook.map(), "x", closures_file("Park Road,,,,,,{cells}", columns.split(',').list()))
}

test "a row is listed from when it's added, up to but not including when it's removed" {
  (columns, cells, listed) = each(
    ("added,removed", ",", [true, true, true, true]),
    ("added,removed", "0:01,0:02", [false, true, true, false]),
    ("Removed, Added", "0:02, 0:01", [false, true, true, false]),
    ("added", "0:01", [false, true, true, true]),
    ("removed", "0:02", [true, true, true, false]),
  )
  closure = park_road(columns, cells)[0]
  expect [59, 60, 119, 120].map(time => closure.is_listed_at(time)) == listed
}

test "a row that's never listed is refused, and so is an update that isn't a time" {
  (cells, message) = each(
    ("8:00,8:00", "a row has to be removed after it's added (1 a.m. tonight is 25:00)"),
    ("23:00,1:00", "a row has to be removed after it's added (1 a.m. tonight is 25:00)"),
    (",0:00", "a row has to be removed after it's added (1 a.m. tonight is 25:00)"),
    ("yes,", "added: must be a time from 00:00 to 47:59"),
    (",48:00", "removed: must be a time from 00:00 to 47:59"),
  )
  refusal = park_road("added,removed", cells)[0].text() catch e { e.message }
  expect refusal == message
}

const headings = ["street", "between", "and", "from", "until", "reason", "added", "removed"]
const full_row = ["High Street", "H1", "H3", "7:00", "9:00", "fire", "6:00", "8:00"]

fn file_of(first_line: [Text], rows: [List<Str>]) -> Text {
  first_line.join(",") + "\n" + rows.map(row => row.join(",")).join("\n")
}

// The edits are to type a letter, leave one out, cut the heading short, or press the shift key.
test "however a heading is mistyped, its column is read or the file is refused" (
  column: u8,
  edit_kind: u8,
  place: u8,
  letter: u8,
) {
  at = Int(column) % headings.size
  cut = Int(place) % headings[at].size
  (before, after) = (headings[at][..cut], headings[at][cut..])
  typed = match edit_kind % 4 {
    0 => before + ["s", "e", " ", "_", "?", "\u{a0}"][Int(letter) % 6] + after
    1 => before + after[1..]
    2 => copy before
    else => before + after.upper_ascii()
  }

  meant = headings.map(heading => copy heading)
  var first_line = copy meant
  first_line[at] = typed
  is_right = typed.trim().lower_ascii() == headings[at]
  closed = load(millbrook.map(), "x", file_of(first_line, [full_row])) catch e {
    expect not is_right and (typed.is_empty() or e.message.contains("\"{typed.trim()}\""))
    return
  }

  expect is_right and closed == load(millbrook.map(), "x", file_of(meant, [full_row]))
}

test "a column may have a blank heading, wherever it is, only if it has nothing in it" {
  (at, heading) = (each(0..=headings.size), each("", " ", "\u{a0}"))
  (cell, is_blank) = each(("", true), (" ", true), ("7:31", false))
  var first_line = headings.map(name => copy name), rows: List<List<Str>> = [full_row, full_row]
  first_line.insert(at, heading)
  rows[0].insert(at, "")
  rows[1].insert(at, cell)
  outcome = "{load(millbrook.map(), "x", file_of(first_line, rows)).size} rows" catch e { "{e}" }
  expect outcome
    == if is_blank {
      "2 rows"
    } else {
      "x, line 3: column {at + 1} has no heading, so it has to be blank"
    }
}

test "an unknown heading is named, even if it's repeated or has nothing below it" {
  (columns, below) = each(("Notes", ""), ("Notes,Notes", ","), ("added,Notes,by", "7:00,,Ann"))
  expect (park_road(columns, below)[0].text() catch e { e.message }).contains("\"Notes\"")
}

test "a spreadsheet's export of the closures is read" {
  text = "\u{feff}Street,Between,And,From,Until,Reason, ADDED ,,\r\nPark Road,,,,,,7:00,,\r\n,,,,,,,,\r\n"
  expect load(millbrook.map(), "x", text).map(closure => closure.added) == [7 * clock.hour]
}
