// What the printed pages have in common. They're plain text, and fit an 80-column printer.
import time
import unicode
import zone
import unicode/wrapping
import ./clock

const width = 78
const weekdays = ["Monday", "Tuesday", "Wednesday", "Thursday", "Friday", "Saturday", "Sunday"]

pub type Page { text: Text }

// The day that the pages are for, and the time of its latest update.
pub data Dateline { date: time.Date, updated: Int? }

fn Dateline.day(self) -> Text { zone.format("%A %-d %B %Y", @date.start_of_day()) }

// The date for a dispatcher or a driver.
pub fn Dateline.depot_text(self) -> Text {
  if @updated is some(now) { "{@day()}, updated {clock.depot_text(now)}" } else { @day() }
}

// The date for a passenger, to whom 25:10 is ten past one on the next day.
pub fn Dateline.public_text(self) -> Text {
  if @updated is some(now) and now >= clock.day {
    next_day = weekdays[@date.weekday() % 7]  // Monday is day 1, so this is the one after.
    return "{@day()}, updated {next_day} {clock.public_text(now)}"
  }

  @depot_text()
}

pub fn Page.new(title: Str, date: Str) -> Page {
  var page = Page { text: "" }
  page.add(title)
  page.add(date)
  page.add("=".repeat(width))
  page
}

// Adds a paragraph. Its first line starts with `lead`, and the rest line up after that.
pub fn Page.add(edit self, paragraph: Str, lead: Str = "") {
  lines =
    wrapping.at_spaces(paragraph, F64(width - lead.size), line => F64(unicode.display_width(line)))
  for at, line in lines {
    @text.add(if at == 0 { "{lead}{line}\n" } else { "{" ".repeat(lead.size)}{line}\n" })
  }
}

pub fn Page.add_gap(edit self) { @text.add("\n") }

pub fn Page.add_heading(edit self, heading: Str) {
  @add_gap()
  @add(heading)
  @add("-".repeat(min(unicode.display_width(heading), width)))
}

pub fn Page.add_table(edit self, rows: [List<Text>]) {
  for line in unicode.format_table(rows, []).lines() { @text.add("  {line}\n") }
}

// A form feed starts each page on a new sheet of paper.
pub fn join(pages: [Page]) -> Text { pages.map(page => page.text).join("\u{c}\n") }

test "a long paragraph is wrapped under its first word" {
  var page = Page { text: "" }
  page.add("word ".repeat(16).trim(), lead: " 1. ")
  expect page.text == " 1. {"word ".repeat(15).trim()}\n    word\n"
}

test "the day after any date is named, through the ends of weeks, months and years" {
  date = time.Date.of(2027, 12, each(25..=31)) else panic("that's a date")
  next = date.plus_days(1) else panic("there's a next day")
  expect Dateline { date, updated: clock.day }.public_text()
    .ends_with(" December 2027, updated {zone.format("%A", next.start_of_day())} 00:00")
}
