// Replays a day's updates, and checks the alerts and the pages that each one leads to.
import time
import ../closure_file
import ../depots
import ../grid_towns { Town, time_text }
import ../main { changes_printout }
import ./reading_notices { missed_calls }
import ./reading_sheets { follow_sheet }
import ./results {
  Morning, Result, has_stop_on, is_run_in_full, run_program, sheet_for, start_delays, time_lost,
}
import ./texts { on_one_line, text_between }

// What a sheet says of one trip, leaving out which others share its diversion, and why.
fn directions_in(sheet: Str) -> Text {
  if sheet.contains("CANCELLED") { return "CANCELLED" }
  late = text_between(sheet, "up to ", " min late") else "0"
  "{late} min late. {sheet.cut_text(" Bus: ").1 else ""}"
}

test "an update never changes a trip that has left" (seed: u32) {
  town = grid_towns.generate(seed, has_updates: true)
  at_last = run_program(town).results
  for now in town.updates() {
    for index, before in run_program(town.known_at(now - 1)).results {
      if before.job.departs >= now { continue }
      expect at_last[index].moves == before.moves
      expect directions_in(at_last[index].sheet) == directions_in(before.sheet)
    }
  }
}

// The first and last second at which a bus may be somewhere.
data Span { from: Int, to: Int }

// When a bus that starts this late may be in the junction before a move, and on its block.
fn Town.spans(self, result: Result, late: Int, index: Int) -> (Span, Span) {
  (job, moves, times) = (result.job, result.moves, @timetable(result.job))
  left = moves[..index].filter_map(move => move.at).last() else -1
  detour = moves[index..].find_where(move => move.at is not none) else panic("it ends on its line")
  back = moves[index + detour].at else panic("that's on its line")
  delay = late + time_lost(self, job, moves[..index + detour + 1])
  junction = Span { from: times[left + 1], to: times[back] + delay }
  if detour > 0 { return (junction, junction) }

  goes_on = moves.get(index + 1)?.at else (back + 1)
  (junction, Span { from: times[back], to: times[goes_on] + delay })
}

// How soon a driver could begin a move, with nothing but the last stop and the sheet to hold them
// back. That's none between two stops where the bus keeps to its line.
fn Town.soonest(self, result: Result, index: Int) -> Int? {
  (line, moves) = (@lines[result.job.line], result.moves)
  from = try moves[..index].find_last_where(move => has_stop_on(line, move))
  to = index + (try moves[index..].find_where(move => has_stop_on(line, move)))
  if every at in from..to { moves[at].keeps_to_line(moves[at + 1]) } { return none }

  waits =
    follow_sheet(self, line, result.sheet)[from + 1..index + 1].filter_map(it => it.wait_until)
  (waits + [(result.job.departs + (try moves[from].at)) * 60]).max()
}

// The first move that may take a bus into works that are listed at this minute, and their row.
fn Town.first_danger(self, result: Result, late: Int, now: Int) -> (Int, Int)? {
  for index, move in result.moves {
    (junction, block) = @spans(result, late, index)
    soonest = @soonest(result, index) else block.from
    for (span, is_junction) in [(junction, true), (block, false)] {
      from = max(min(span.from, soonest), now * 60)
      row = @works.find_where(works => {
        is_there = if is_junction {
          index > 0 and works.shuts(move.block.from)
        } else {
          works.blocks.has(move.block)
        }

        is_there
          and works.is_listed_at(now)
          and from <= span.to
          and works.is_in_force(from, span.to)
      })

      if row is some(found) { return (index, found) }
    }
  }

  none
}

// How each alert begins, and the row of its works, in the order that they should be made.
fn Town.alerts_needed(self, results: [Result], now: Int) -> List<(Text, Int)> {
  var alerts = List<(Int, Text, Int)>()
  for index, late in start_delays(self, results) {
    (job, moves) = (results[index].job, results[index].moves)
    if job.departs >= now { continue }
    (danger, row) = @first_danger(results[index], late, now) else continue
    line = @lines[job.line]
    stop = moves[..danger].last_where(move => has_stop_on(line, move)) else moves[0]
    due = job.departs + (stop.at else panic("a stop is on its line"))
    trip = "duty {job.duty}, on the {time_text(job.departs)} {line.number} to {line.towards}"
    alerts.push(
      (due, "Driver, {trip}. After Stop ({stop.block.stop_code()}), due {time_text(due)}", row)
    )
  }

  alerts.sorted_by(alert => alert.0).map(alert => (alert.1, alert.2))
}

fn alerts_in(summary: Str) -> List<(Text, Int)> {
  on_one_line(summary).split_text("ACTION NEEDED: Call ").list()[1..].map(alert => {
    row = text_between(alert, "(works ", ").")?.to_int() else panic("no closure in {alert}")
    ("{alert.cut_text(", it may meet ").0}", row)
  })
}

test "the summary names just the buses that have left and could still meet a closure" (seed: u32) {
  day = grid_towns.generate(seed, has_updates: true)
  for now in day.updates() {
    town = day.known_at(now)
    morning = run_program(town)
    expect alerts_in(morning.pages[0]) == town.alerts_needed(morning.results, now)
  }
}

// `withdrawn` has the names of the pages in the summary's list.
data Reprint { summary: Text, pages: List<Text>, withdrawn: List<Text>, needs_action: Bool }

fn run_changes(town: Town) -> Reprint {
  date = time.Date.of(2027, 1, 8) else panic("that's a date")
  depot = depots.load(town.files())
  output =
    changes_printout(depot, closure_file.load(depot.map, "", town.closures_file()), 500, date)
  printed = output.text.split_text("\u{c}\n").map(page => copy page)
  list = printed[0].cut_text("\nWithdraw\n--------\n").1 else ""
  Reprint {
    summary: printed[0],
    pages: printed[1..],
    withdrawn: list.lines().map(line => copy line.trim_prefix("  - ")),
    needs_action: output.needs_dispatcher,
  }
}

// What the list of pages to withdraw would call this one.
fn name_of(page: Str) -> Text {
  if text_between(page, "BUS STOP NOTICE: ", "\n") is some(stop) { return "Notice at {stop}" }
  "Sheet for duty {text_between(page, "SHEET: DUTY ", ",") else panic("what is {page}?")}"
}

fn below_date(page: Str) -> Text { page.cut_text("\n=").1 else panic("a page has a heading") }

fn Morning.page_named(self, name: Str) -> Text? {
  @pages[1..].first_where(page => name_of(page) == name)
}

// The trips that aren't over at this minute.
fn Town.still_to_end(self, results: [Result], now: Int) -> List<Result> {
  var left = List<Result>()
  for index, late in start_delays(self, results) {
    (job, times) = (results[index].job, @timetable(results[index].job))
    ends = times[times.size - 1] + late + time_lost(self, job, results[index].moves)
    if ends >= now * 60 { left.push(results[index]) }
  }

  left
}

// Whether the page of this name diverts, cancels or warns of any of these trips.
fn Town.is_about(self, name: Str, results: [Result]) -> Bool {
  results.any(result => {
    (not result.is_usual and name == "Sheet for duty {result.job.duty}")
      or missed_calls(self, result).any(miss => name.contains("({miss.absence.stop})"))
  })
}

test "with each update's changes handed out, every trip that isn't over has the right pages" (
  seed: u32,
) {
  day = grid_towns.generate(seed, has_updates: true, is_busy: each(false, true))
  var held = Map.of(run_program(day.known_at(-1)).pages[1..], page => (name_of(page), copy page))
  for now in day.updates() {
    town = day.known_at(now)
    (full, reprint) = (run_program(town), run_changes(town))
    for name in reprint.withdrawn { _ = held.swap_remove(name) }
    for page in reprint.pages { held[name_of(page)] = page }

    to_come = town.still_to_end(full.results, now)
    for result in to_come {
      sheet = sheet_for(result.job, held.values().map(page => page[..]))
      expect if sheet.is_empty() {
        result.is_usual
      } else {
        directions_in(sheet) == directions_in(result.sheet)
      }
    }

    for page in full.pages[1..] {
      if town.is_about(name_of(page), to_come) { expect held.has(name_of(page)) }
    }

    for name, page in held {
      latest = full.page_named(name) else panic("{name} is no longer needed")
      if name.starts_with("Notice") { expect below_date(page) == below_date(latest) }
    }
  }
}

test "--changes has just the trips and the pages that the latest update changed" (seed: u32) {
  town = grid_towns.generate(seed, has_updates: true, is_busy: each(false, true))
  now = town.updates().last() else return
  (before, full) = (run_program(town.known_at(now - 1)), run_program(town))
  changed = full.results.filter(result => {
    before.results.any(
      had => had.job == result.job and directions_in(had.sheet) != directions_in(result.sheet)
    )
  })

  var differing = Set.of(changed.map(result => "Sheet for duty {result.job.duty}"))
  for name in (before.pages[1..] + full.pages[1..]).map(page => name_of(page)) {
    texts = [before.page_named(name), full.page_named(name)].map(
      page => page.map(text => below_date(text))
    )
    if name.starts_with("Notice") and texts[0] != texts[1] { differing.add(name) }
  }

  (reprint, to_come) = (run_changes(town), town.still_to_end(full.results, now))
  expect reprint.pages == full.pages[1..].filter(
    page => differing.has(name_of(page)) and town.is_about(name_of(page), to_come)
  )
  expect reprint.withdrawn.sorted()
    == differing.keys().filter(name => not town.is_about(name, to_come)).sorted()
  expect reprint.summary.contains("Trips changed: {changed.size} of {town.jobs.size}\n")
  expect alerts_in(reprint.summary) == alerts_in(full.pages[0])

  stranded = changed.count(result => not is_run_in_full(town.lines[result.job.line], result.moves))
  expect (text_between(reprint.summary, "No way round for ", " ") else "0").to_int() == stranded
  expect reprint.needs_action == reprint.summary.contains("ACTION NEEDED")
}

test "the random updates have every kind of outcome" {
  towns = List.filled_by(60, seed => grid_towns.generate(u32(seed), has_updates: true))
  reprints = towns.filter(town => not town.updates().is_empty()).map(town => run_changes(town))
  seen = reprints.map(reprint => reprint.summary + reprint.pages.join("")).join("")
  for words in [
    "SINCE THE FIRST", "SINCE 00:", "SINCE 24:", "Call Driver", "No way round", "Trips changed: 0",
    "- Sheet for", "- Notice at", "DIVERSION SHEET", "BUS STOP NOTICE", "WAIT until",
  ] {
    expect seen.contains(words)
  }
}
