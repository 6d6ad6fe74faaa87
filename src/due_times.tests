fn parse_all(times: Str) -> List<Int> {
  times.words().map(word => clock.parse(word) else panic("{word} isn't a time"))
}

// The line for these times, on a route that has other buses too.
fn line(times: Str, others: Str = "") -> Text {
  text(parse_all(times), parse_all("{others} {times}"))
}

test "five times are a run, and four are listed" {
  expect line("7:00") == "07:00"
  expect line("7:00 7:10 7:20 7:30") == "07:00, 07:10, 07:20, 07:30"
  expect line("7:00 7:10 7:20 7:30 18:00") == "07:00 to 18:00"
  expect line("23:30 23:50 24:10 24:30 24:50") == "23:30 to 00:50"
}

test "a run ends before another bus, and each part counts by itself" {
  times = "1:00 2:00 3:00 4:00 5:00 6:00 7:00 8:00 9:00 10:00"
  expect line(times, others: "0:59 10:01") == "01:00 to 10:00"
  expect line(times, others: each("5:01", "5:59")) == "01:00 to 05:00, 06:00 to 10:00"
  expect line(times, others: "4:30") == "01:00, 02:00, 03:00, 04:00, 05:00 to 10:00"
  expect line(times, others: "9:30 1:30") == "01:00, 02:00 to 09:00, 10:00"
}

test "two buses in one minute count as two, and a time that's on the line ends no run" {
  expect line("7:00 7:10 7:10 7:20") == "07:00, 07:10, 07:10, 07:20"
  expect line("7:00 7:10 7:10 7:20 7:30") == "07:00 to 07:30"
  expect line("7:00 7:10 7:20 7:30 7:40", others: each("7:00", "7:20", "7:40")) == "07:00 to 07:40"
}

test "a run ends before a bus that's due between its ends by a passenger's watch" {
  expect line("23:00 23:20 23:40 24:00 24:20 24:40", others: "0:30") == "23:00 to 00:20, 00:40"
  expect line("0:00 0:20 0:40 1:00 1:20 1:40", others: "25:30") == "00:00 to 01:20, 01:40"
}

test "a run never goes right round the clock" {
  expect line("5:00 11:00 17:00 23:00 28:00 28:59") == "05:00 to 04:59"
  expect line("5:00 11:00 17:00 23:00 28:00 29:00") == "05:00 to 04:00, 05:00"
  expect line("5:00 11:00 17:00 23:00 28:00 29:30") == "05:00 to 04:00, 05:30"
}
