// Times of the service day, in seconds from the midnight that begins it. As on a duty card, the
// day runs on past midnight, so ten past one at night is 25:10.

pub const minute = 60
pub const hour = 3600
pub const day = 24 * hour

// Reads a time such as 7:05, 07:05 or 25:10.
pub fn parse(text: Str) -> Int? {
  (hours_text, some(minutes_text)) = text.cut(':') else return none
  hours = try hours_text.parse_digits(10)
  minutes = try minutes_text.parse_digits(10)
  if hours >= 48 or minutes >= 60 or minutes_text.size != 2 { return none }
  Int(hours) * hour + Int(minutes) * minute
}

// A time as the depot writes it.
pub fn depot_text(time: Int) -> Text {
  "{(time / hour).zero_pad(2)}:{(time % hour / minute).zero_pad(2)}"
}

// A time as a passenger's watch shows it.
pub fn public_text(time: Int) -> Text { depot_text(time % day) }

// A clause to follow a trip's description, or nothing for a trip that's on time.
pub fn lateness_text(late: Int) -> Text {
  if late > 0 { ", up to {late.ceil_div(minute)} min late" } else { "" }
}

test "times run on past midnight" {
  expect parse("7:05") == 7 * hour + 5 * minute
  expect parse("25:10") == 25 * hour + 10 * minute
  expect depot_text(25 * hour + 10 * minute) == "25:10"
  expect public_text(25 * hour + 10 * minute) == "01:10"
}

test "anything else isn't a time" {
  expect parse(each("", "7", "7:5", "7:60", "48:00", "-1:00", "7:05:00", "7.05", ":05")) is none
}
