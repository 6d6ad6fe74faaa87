// What the printed pages have in common. They're plain text, and fit an 80-column printer.
import time
import unicode
import zone
import unicode/wrapping
import ./clock

const width = 78

pub type Page { text: Text }

// The day that the pages are for, and the time of its latest update.
pub data Dateline { date: time.Date, updated: Int? }

fn Dateline.text(self) -> Text {
  day = zone.format("%A %-d %B %Y", @date.start_of_day())
  if @updated is some(now) { "{day}, updated {clock.depot_text(now)}" } else { day }
}

pub fn Page.new(title: Str, dateline: Dateline) -> Page {
  var page = Page { text: "" }
  page.add(title)
  page.add(dateline.text())
  page.add("=".repeat(width))
  page
}

// Adds a paragraph. Its first line starts with `lead`, and the rest line up after that.
pub fn Page.add(edit self, paragraph: Str, lead: Str = "") {
  lines =
    wrapping.at_spaces(paragraph, F64(width - lead.size), line => F64(unicode.display_width(line)))
  for at, line in lines {
    @text.add(if at == 0 { "{lead}{line}\n" } else { "{" ".repeat(lead.size)}{line}\n" })
  }
}

pub fn Page.add_gap(edit self) { @text.add("\n") }

pub fn Page.add_heading(edit self, heading: Str) {
  @add_gap()
  @add(heading)
  @add("-".repeat(min(unicode.display_width(heading), width)))
}

pub fn Page.add_table(edit self, rows: [List<Text>]) {
  for line in unicode.format_table(rows, []).lines() { @text.add("  {line}\n") }
}

// A form feed starts each page on a new sheet of paper.
pub fn join(pages: [Page]) -> Text { pages.map(page => page.text).join("\u{c}\n") }

test "a long paragraph is wrapped under its first word" {
  var page = Page { text: "" }
  page.add("word ".repeat(16).trim(), lead: " 1. ")
  expect page.text == " 1. {"word ".repeat(15).trim()}\n    word\n"
}
