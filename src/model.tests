// Checks the rules in NOTES.md on random towns, by a model that shares no code with the program.
import time
import ./closure_file
import ./depots
import ./detours { Extent, Problem, Schedule }
import ./grid_towns { Block, Job, Line, Town, time_text, words_for }
import ./listings
import ./main { changes_printout }
import ./model/results {
  Morning, Move, Result, detour_seconds, has_stop_on, is_run_in_full, moves_along, run_program,
  sheet_for, slowest_pace, start_delays, time_lost,
}
import ./model/texts { on_one_line, stop_in, text_between }

// Drives the moves from `start`, keeping to the timetable's speed on the line, and returns when the
// bus finishes. One that would be early for a block waits on the one before. Times are in
// milliseconds.
fn Town.drive(self, job: Job, moves: [Move], start: Int, detour_pace: Int) -> Int {
  times = @timetable(job)
  var now = start
  for index, move in moves {
    var leaves = now + @metres(move.block) * detour_pace
    if move.at is some(at) {
      now = max(now, times[at] * 1000)
      leaves = now + (times[at + 1] - times[at]) * 1000
    }

    if moves.get(index + 1)?.at is some(next) { leaves = max(leaves, times[next] * 1000) }
    expect not @is_closed(move.block, now / 1000, leaves / 1000)
    now = leaves
    if index + 1 < moves.size { expect not @is_shut(move.block.to, now / 1000, now / 1000) }
  }

  now
}

test "only trips that may meet a closure are diverted, and each sheet says how late" (seed: u32) {
  town = grid_towns.generate(seed, has_updates: each(false, true))
  results = run_program(town).results
  for index, late in start_delays(town, results) {
    result = results[index]
    (job, line, times) = (result.job, town.lines[result.job.line], town.timetable(result.job))
    listed = town.listed_at(job.departs)
    expect result.is_usual == every at, block in line.blocks {
      not listed.is_closed(block, times[at], times[at + 1] + late)
        and not (at > 0 and listed.is_shut(block.from, times[at], times[at] + late))
    }

    has_sheet = results.any(other => other.job.duty == job.duty and not other.is_usual)
    expect result.sheet.is_empty() == not has_sheet
    if has_sheet and not result.moves.is_empty() {
      minutes = text_between(result.sheet, "up to ", " min late") else "0"
      expect minutes.to_int() == (late + time_lost(town, job, result.moves)).ceil_div(60)
    }
  }
}

test "a bus that drives its whole duty is never on a closed street, or across one" (seed: u32) {
  town = grid_towns.generate(seed, has_updates: each(false, true))
  for duty in run_program(town).results.chunks_by(result => result.job.duty) {
    for pace in [5, 100, slowest_pace] {
      var now = 0
      for result in duty {
        now = town.listed_at(result.job.departs).drive(result.job, result.moves, now, pace)
      }
    }
  }
}

test "a bus keeps to its line, or to turns and streets that it may take" (seed: u32) {
  town = grid_towns.generate(seed)
  for result in run_program(town).results {
    (job, moves) = (result.job, result.moves)
    for at, move in moves {
      if move.at is some(index) { expect move.block == town.lines[job.line].blocks[index] }
      if at > 0 and not moves[at - 1].keeps_to_line(move) {
        expect town.may_drive(job, moves[at - 1].block, move.block)
      }
    }
  }
}

test "a bus that runs calls at two different stops, unless its line has only one" (seed: u32) {
  town = grid_towns.generate(seed, closed_all_day: each(false, true))
  for result in run_program(town).results {
    if result.moves.is_empty() { continue }
    line = town.lines[result.job.line]
    served = result.moves.filter(move => has_stop_on(line, move)).map(move => move.block)
    expect served.size >= 2 and Set.of(served).size >= min(line.stop_count(), 2)
  }
}

test "each detour goes round a closure that the trip's sheet gives as a cause" (seed: u32) {
  town = grid_towns.generate(seed, has_updates: each(false, true))
  for result in run_program(town).results {
    causes = result.causes.map(index => town.works[index])
    on_line = result.moves.filter_map(move => move.at)
    for at in 1..on_line.size {
      left_out = town.lines[result.job.line].blocks[on_line[at - 1] + 1..on_line[at]]
      expect left_out.is_empty() or left_out.any(block => {
        causes.any(works => works.blocks.has(block) or works.shuts(block.from))
      })
    }
  }
}

// The index of the call that a sentence names, as in "Stop (J01-J02) [visit 2 of 2]".
fn Line.call_in(self, text: Str) -> Int {
  sentence = text.cut('.').0
  visits = @stops.filter(at => @blocks[at].stop_code() == stop_in(sentence))
  if visits.size == 1 { return visits[0] }

  number = text_between(sentence, "[visit ", " of {visits.size}]")?.to_int()
  visits[(number else panic("which visit is meant by {sentence}?")) - 1]
}

// The streets that can be entered at the end of a block, from left to right.
fn Town.exits(self, here: Block) -> List<Block> {
  @blocks_from[here.to]
    .filter(next => not @no_entry.has(next))
    .sorted_by(next => -@angle(here, next))
}

// A driver who's told nothing follows the street round a bend, and goes straight on at a junction.
fn Town.carry_on(self, here: Block) -> Block {
  is_bend = @blocks_from[here.to].size == 2
  ways = @exits(here).filter(next => {
    if is_bend {
      next != here.reversed()
    } else {
      words_for(@angle(here, next)) == "go STRAIGHT ON"
    }
  })

  expect ways.size == 1
  ways[0]
}

// The street that a step's lefts and rights lead to. Its name only settles a dead heat.
fn Town.obey(self, here: Block, step: Str) -> Block {
  is_fork = step.contains("keep ")
  ways = @exits(here).filter(next => {
    angle = @angle(here, next)
    if is_fork { angle.abs() < 45.0 } else { step.contains(words_for(angle)) }
  })

  var index = 0
  if is_fork {
    expect ways.size > 1
    if step.contains("keep RIGHT") { index = ways.size - 1 }
  } else if text_between(step, "take the ", " from the left") is some(ordinal) {
    expect step.contains("({ways.size} streets")
    index = ["1st", "2nd", "3rd", "4th", "5th"].find(ordinal) else panic("no number in {step}")
  } else {
    expect ways.size == 1
  }

  ways.first_where(next => {
    @angle(here, next) == @angle(here, ways[index]) and step.contains(" {@street_of(next).name}")
  }) else panic("the wrong street is named in {step}")
}

// A block that a driver covers, and the second before which the sheet says not to enter it.
data Driven { block: Block, wait_until: Int? = none }

fn without_waiting(blocks: [Block]) -> List<Driven> { blocks.map(block => Driven { block }) }

fn wait_in(step: Str) -> Int? {
  (hours, minutes) = (try text_between(step, "WAIT until ", " ")).cut(':')
  ((try hours.to_int()) * 60 + (try minutes?.to_int())) * 60
}

// The blocks that a driver covers, who knows the line and does just what the sheet says.
fn Town.follow_sheet(self, line: Line, sheet: Str) -> List<Driven> {
  if sheet.contains("CANCELLED") { return [] }

  var at = 0, end = line.blocks.size - 1
  if text_between(sheet, "START at ", ".") is some(stop) { at = line.call_in(stop) }
  if text_between(sheet, "END at ", ".") is some(stop) { end = line.call_in(stop) }

  var driven = without_waiting([line.blocks[at]])
  for part in sheet.split_text("Call at ").list()[1..] {
    driven.append(without_waiting(line.blocks[at + 1..line.call_in(part) + 1]))
    var here = driven[driven.size - 1].block
    var metres_on = @stop_metres(here)  // how far along its block the bus is
    for step in part.split_text("After ").list()[1..] {
      metres_on += step.cut(' ').0.replace(",", "").to_int() else panic("no distance in {step}")
      while metres_on > @metres(here) {
        metres_on -= @metres(here)
        here = @carry_on(here)
        driven.push(Driven { block: here })
      }

      if step.contains("call at") {
        at = line.call_in(step)
        expect here == line.blocks[at] and metres_on == @stop_metres(here)
        continue
      }

      expect metres_on == @metres(here)
      here = @obey(here, step)
      driven.push(Driven { block: here, wait_until: wait_in(step) })
      metres_on = 0
    }
  }

  driven + without_waiting(line.blocks[at + 1..end + 1])
}

test "a driver who follows the sheet drives the course that was planned" (seed: u32) {
  town = grid_towns.generate(seed)
  for result in run_program(town).results {
    expect town.follow_sheet(town.lines[result.job.line], result.sheet).map(it => it.block)
      == result.moves.map(move => move.block)

    var departures = 0
    for at in 1..result.moves.size {
      move = result.moves[at - 1]
      if move.at is not none and not move.keeps_to_line(result.moves[at]) { departures += 1 }
    }

    expect result.sheet.count("leave your route") == departures
  }
}

// Drives from one stop to the next with only a watch and the sheet, leaving when the bus is due to.
// It stays at the second stop until it's due there. Times are in milliseconds.
fn Town.hurry(self, driven: [Driven], leaves: Int, due: Int, pace: Int) {
  var now = leaves
  for index, it in driven {
    entered = now
    now = if driven.get(index + 1) is some(next) {
      metres = @metres(it.block) - (if index == 0 { @stop_metres(it.block) } else { 0 })
      max(now + metres * pace, (next.wait_until else 0) * 1000)
    } else {
      max(now, due)
    }

    expect not @is_closed(it.block, entered / 1000, now / 1000)

    // The way into the first block came before its stop, so it's checked with the directions that
    // led there.
    if index == 0 { continue }
    expect not @is_shut(it.block.from, entered / 1000, entered / 1000)

    // Nobody is kept waiting, except for a street or a junction that's closed until then.
    if it.wait_until is some(time) {
      expect leaves < time * 1000 <= due
      expect @is_closed(it.block, time - 1, time - 1) or @is_shut(it.block.from, time - 1, time - 1)
    }
  }
}

test "however quick a detour is, a driver who follows the sheet meets no closure" (seed: u32) {
  town = grid_towns.generate(seed, has_updates: each(false, true))
  for result in run_program(town).results {
    line = town.lines[result.job.line]
    driven = town.follow_sheet(line, result.sheet)
    calls = line.stops.filter_map(stop => {
      index = try result.moves.find_where(move => move.at == stop)
      (index, (result.job.departs + stop) * 60_000)
    })

    for at in 1..calls.size {
      ((from, leaves), (to, due)) = (calls[at - 1], calls[at])
      is_usual = every index in from..to {
        result.moves[index].keeps_to_line(result.moves[index + 1])
      }

      if is_usual { continue }
      for pace in [0, 50] {
        town.listed_at(result.job.departs).hurry(driven[from..to + 1], leaves, due, pace)
      }
    }
  }
}

// Where a block's stop stands, in whole metres.
fn Town.stop_place(self, block: Block) -> (Int, Int) {
  (from, span) = (@places[block.from], @span(block))
  (part, whole) = (@stop_metres(block), @metres(block))
  (from.0 + span.0 * part / whole, from.1 + span.1 * part / whole)
}

fn Town.squared_gap(self, one: Block, other: Block) -> Int {
  (a, b) = (@stop_place(one), @stop_place(other))
  (a.0 - b.0).pow(2) + (a.1 - b.1).pow(2)
}

// A bus that won't call at a stop.
data Absence { stop: Text, route: Text, due: Text }

// A `Due at` line. Each of its entries is a time, or a run such as "07:04 to 09:04".
data DueLine { stop: Text, route: Text, entries: List<Text>, advice: Text }

fn due_lines(notices: [Text]) -> List<DueLine> {
  var lines = List<DueLine>()
  for notice in notices {
    for section in notice.split_text(" Route ").list()[1..] {
      route = section.cut_text(" ---").0
      for text in section.split_text("Due at: ").list()[1..] {
        times = text[..text.bytes.find_where(byte => byte is 'A'..='Z') else panic("no advice")]
        entries = times.trim().split_text(", ").map(entry => copy entry)
        lines.push(DueLine { stop: stop_in(notice), route, entries, advice: text })
      }
    }
  }

  lines
}

// Each minute in which a bus of this line's route is due at its stop, in order, as a watch shows
// it.
fn Town.minutes_due(self, due: DueLine) -> List<Text> {
  minutes = @jobs.flat_map(job => {
    line = @lines[job.line]
    line.stops
      .filter(at => line.title() == due.route and line.blocks[at].stop_code() == due.stop)
      .map(at => job.departs + at)
  })

  Set.of(minutes).keys().sorted().map(minute => time_text(minute % (24 * 60)))
}

// Where an entry begins and ends among these minutes.
fn ends_of(entry: Str, minutes: [Text]) -> (Int, Int) {
  (first, last) = entry.cut_text(" to ")
  (
    minutes.find_where(minute => minute == first) else panic("no bus begins {entry}"),
    minutes.find_where(minute => minute == (last else first)) else panic("no bus ends {entry}"),
  )
}

data Listing { absence: Absence, advice: Text, is_in_run: Bool }

// Each bus that the notices list. A passenger takes a run to list any that's due between its ends.
fn Town.read_notices(self, notices: [Text]) -> List<Listing> {
  var listed = List<Listing>()
  for line in due_lines(notices) {
    minutes = @minutes_due(line)
    for entry in line.entries {
      (first, last) = ends_of(entry, minutes)
      for due in minutes[first..last + 1] {
        absence = Absence { stop: line.stop, route: line.route, due }
        listed.push(Listing { absence, advice: line.advice, is_in_run: entry.contains(" to ") })
      }
    }
  }

  listed
}

// A call that a bus misses, and the stops at which that bus does call, in order. `minutes_after`
// has how long after the missed call each of those is due, which is negative if it's before.
data Miss { absence: Absence, block: Block, served: List<Block>, minutes_after: List<Int> }

fn Town.misses(self, result: Result) -> List<Miss> {
  line = @lines[result.job.line]
  made = line.stops.filter(at => result.moves.any(move => move.at == at))
  line.stops.filter(at => not made.has(at)).map(at => Miss {
    absence: Absence {
      stop: line.blocks[at].stop_code(),
      route: line.title(),
      due: time_text((result.job.departs + at) % (24 * 60)),
    },
    block: line.blocks[at],
    served: made.map(call => line.blocks[call]),
    minutes_after: made.map(call => call - at),
  })
}

// Whether the advice names the nearest of these stops, or names none if there are none.
fn Town.names_nearest(self, advice: Str, here: Block, stops: [Block]) -> Bool {
  if stops.is_empty() { return not advice.contains("Stop (") }

  named = stops.first_where(stop => stop.stop_code() == stop_in(advice)) else return false
  walk = text_between(advice, "about ", " m ")?.replace(",", "").to_int() else 0
  (F64(walk) - F64(@squared_gap(here, named)).sqrt()).abs() <= 5.5  // It's given to 10 m.
    and stops.all(other => @squared_gap(here, named) <= @squared_gap(here, other))
}

fn Town.is_good_advice(self, advice: Str, miss: Miss, untouched: [Block]) -> Bool {
  if advice.contains("Cancelled.") != miss.served.is_empty() { return false }

  others = miss.served.filter(stop => stop != miss.block)
  if others.is_empty() { return @names_nearest(advice, miss.block, untouched) }

  first_call = miss.served.find_where(stop => stop.stop_code() == stop_in(advice))
  var leaves = List<Int>()
  for at in 0..miss.served.size - 1 {
    if miss.served[at].stop_code() == stop_in(advice) { leaves.push(miss.minutes_after[at]) }
  }

  earlier = if leaves.all(after => after < 0) {
    leaves.last().map(after => "{-after}")
  } else {
    none
  }

  @names_nearest(advice, miss.block, others)
    and advice.contains("ends its trip") == (first_call == miss.served.size - 1)
    and text_between(advice, "The bus leaves there ", " min earlier.") == earlier
}

test "the printed notices list each missed bus and its nearest stop, and no others" (seed: u32) {
  town = grid_towns.generate(seed, is_busy: each(false, true))
  morning = run_program(town)
  listed = town.read_notices(morning.notices)
  misses = morning.results.flat_map(result => town.misses(result))
  missed_stops = Set.of(misses.map(miss => miss.block))
  untouched = town.jobs
    .flat_map(job => town.lines[job.line].stops.map(at => town.lines[job.line].blocks[at]))
    .filter(stop => not missed_stops.has(stop))

  expect morning.notices.size == missed_stops.size
  for miss in misses {
    entries = listed.filter(entry => entry.absence == miss.absence)
    expect entries.any(entry => town.is_good_advice(entry.advice, miss, untouched))

    // A run doesn't show how many of its buses are due in the same minute.
    unshown = misses.count(other => other.absence == miss.absence) - entries.size
    expect unshown == 0 or (unshown > 0 and entries.any(entry => entry.is_in_run))
  }

  for entry in listed {
    expect misses.any(
      miss => miss.absence == entry.absence and town.is_good_advice(entry.advice, miss, untouched)
    )
  }
}

test "a line's times are shortened just where five or more have no other bus between" (seed: u32) {
  town = grid_towns.generate(seed, is_busy: true)
  morning = run_program(town)
  misses = morning.results.flat_map(result => town.misses(result))
  for line in due_lines(morning.notices) {
    minutes = town.minutes_due(line)
    var unbroken = List<List<Text>>(), reached = -2
    for entry in line.entries {
      (first, last) = ends_of(entry, minutes)
      expect reached <= first <= last
      if first > reached + 1 { unbroken.push([]) }
      unbroken[unbroken.size - 1].push(entry)
      reached = last
    }

    for entries in unbroken {
      if entries.any(entry => entry.contains(" to ")) {
        (first, last) = ends_of(entries[0], minutes)
        buses = minutes[first..last + 1].sum(due => {
          misses.count(miss => miss.absence == Absence { stop: line.stop, route: line.route, due })
        })

        expect entries.size == 1 and buses >= 5
      } else {
        expect entries.size <= 4
      }
    }
  }
}

test "the busy towns have runs of every kind" {
  lines = List
    .filled_by(60, seed => {
      due_lines(run_program(grid_towns.generate(u32(seed), is_busy: true)).notices)
    })
    .flat_map(found => found)

  runs = lines.map(line => line.entries.count(entry => entry.contains(" to ")))
  expect runs.has(1) and runs.has(2)
  expect any at, line in lines { runs[at] == 0 and line.entries.size >= 5 }
  expect any at, line in lines { runs[at] == 1 and line.entries.size > 1 }
  expect any at, line in lines { runs[at] > 0 and line.advice.contains("Cancelled.") }
  expect lines.any(
    line => line.entries[0].starts_with("23:") and line.entries[0].contains("to 00:")
  )
}

test "a sheet gives its trips' and closures' times as the depot writes them" (seed: u32) {
  town = grid_towns.generate(seed)
  for result in run_program(town).results {
    if result.is_usual or result.moves.is_empty() { continue }
    trips = text_between(result.sheet, "Trips: ", " Closed: ") else panic("no list of trips")
    expect trips.contains(time_text(result.job.departs))
    for index in result.causes {
      for time in [town.works[index].from, town.works[index].until] {
        if time is some(minute) and minute > 0 { expect result.sheet.contains(time_text(minute)) }
      }
    }
  }
}

test "a sheet lists the calls that its bus misses" (seed: u32) {
  town = grid_towns.generate(seed)
  for result in run_program(town).results {
    if result.is_usual or result.moves.is_empty() { continue }
    line = town.lines[result.job.line]
    listed = text_between(result.sheet, "Misses: ", " at ") else panic("no list of missed stops")
    expect listed.split_text("Stop (").list()[1..].map(call => line.call_in("Stop ({call}"))
      == line.stops.filter(at => not result.moves.any(move => move.at == at))
  }
}

fn Town.turn_cost(self, from: Block, to: Block) -> Int {
  if words_for(@angle(from, to)) == "go STRAIGHT ON" { 0 } else { 40 }
}

// For each block, the cost of the cheapest detour from `start` that turns into it.
fn Town.detour_costs(self, job: Job, start: Block) -> Map<Block, Int> {
  var costs = Map<Block, Int>(), ends: List<(Block, Int)> = [(start, 0)]
  while not ends.is_empty() {
    (block, cost) = ends.remove(0)
    if @is_shut(block.to, 0, 0) { continue }
    for next in @blocks_from[block.to] {
      turned = cost + @turn_cost(block, next)
      if not @may_drive(job, block, next) or @is_closed(next, 0, 0) { continue }
      if costs.get(next) is some(known) and known <= turned { continue }
      costs[next] = turned
      ends.push((next, turned + @metres(next)))
    }
  }

  costs
}

// Tries every pair of places to leave and rejoin the line, for closures that last all day.
fn Town.least_cost(self, job: Job) -> Int? {
  line = @lines[job.line]
  closed = List.filled_by(line.blocks.size, at => {
    @is_closed(line.blocks[at], 0, 0) or (at > 0 and @is_shut(line.blocks[at].from, 0, 0))
  })

  detours = line.blocks.map(block => @detour_costs(job, block))
  var ways = List.filled(line.blocks.size, List<Way>())
  ways[0].push(Way { cost: 0, time: 0, only_stop: line.stop_to_add_to(0) })
  for to in 0..line.blocks.size {
    for from in 0..to {
      for way in copy ways[from] {
        if from == to - 1 { _ = add_way(edit ways[to], way) }
        if closed[from..to].has(true) and detours[from].get(line.blocks[to]) is some(detour) {
          cost = way.cost + detour + 500 * line.stops.count(at => from < at < to)
          _ = add_way(edit ways[to], Way { ..way, cost })
        }
      }
    }

    if closed[to] { ways[to].clear() }
    line.call_at(to, edit ways[to])
  }

  ways[ways.size - 1].filter(way => way.only_stop is none).map(way => way.cost).min()
}

// A bus that starts at this stop has to call at a different one too, if its line has any.
fn Line.stop_to_add_to(self, start: Int) -> Block? {
  if @stop_count() > 1 { @blocks[start] } else { none }
}

fn Line.call_at(self, at: Int, edit ways: List<Way>) {
  for edit way in ways {
    if @stops.has(at) and way.only_stop != @blocks[at] { way.only_stop = none }
  }
}

// The cost of these moves, in which a stop that's cut off an end counts as ten.
fn Town.cost_of(self, line: Line, moves: [Move]) -> Int {
  made = line.stops.filter(at => moves.any(move => move.at == at))
  cut_off = line.stops.count(at => at < made[0] or at > made[made.size - 1])
  var cost = 500 * (line.stops.size - made.size - cut_off) + 5000 * cut_off
  for index in 1..moves.size {
    (previous, move) = (moves[index - 1], moves[index])
    if move.at is none { cost += @metres(move.block) }
    if not previous.keeps_to_line(move) { cost += @turn_cost(previous.block, move.block) }
  }

  cost
}

test "no course is better than the one chosen, and a trip runs in full if it can" (seed: u32) {
  town = grid_towns.generate(seed, closed_all_day: true)
  for result in run_program(town).results[2..5] {
    line = town.lines[result.job.line]
    cost = if is_run_in_full(line, result.moves) { town.cost_of(line, result.moves) } else { none }
    expect cost == town.least_cost(result.job)
  }
}

// When closures come and go, a dearer way may get through because it's quicker. `time` is a
// detour's metres, or the seconds by which a bus on its line is late. A bus can't finish while it
// has an `only_stop`, which is the one at which it has made all its calls.
data Way { cost: Int, time: Int, only_stop: Block? = none }

fn Way.beats(self, other: Way) -> Bool {
  @cost <= other.cost and @time <= other.time and @only_stop == other.only_stop
}

// Adds a way, unless one of them is at least as cheap and as quick.
fn add_way(edit ways: List<Way>, way: Way) -> Bool {
  if ways.any(known => known.beats(way)) { return false }
  ways.retain(known => not way.beats(known))
  ways.push(way)
  true
}

// For each block, the detours from `start` that turn into it, by blocks and junctions that are open
// at both of these times and in between.
fn Town.detours(self, job: Job, start: Block, from: Int, to: Int) -> Map<Block, List<Way>> {
  var found = Map<Block, List<Way>>()
  var ends: List<(Block, Way)> = [(start, Way { cost: 0, time: 0 })]
  while not ends.is_empty() {
    (block, way) = ends.remove(0)
    if @is_shut(block.to, from, to) { continue }
    for next in @blocks_from[block.to] {
      if not @may_drive(job, block, next) { continue }
      turned = Way { ..way, cost: way.cost + @turn_cost(block, next) }
      if way.time > 0 and not add_way(edit found.get_or_insert(next, []), turned) { continue }
      if @is_closed(next, from, to) { continue }
      ends.push((next, Way { cost: turned.cost + @metres(next), time: way.time + @metres(next) }))
    }
  }

  found
}

// For each block of a line, adds the ways to reach it by leaving the line after block `left`.
fn Town.add_detours(self, job: Job, left: Int, edit ways: List<List<Way>>) {
  (line, times) = (@lines[job.line], @timetable(job))
  (here, leaves, so_far) = (line.blocks[left], times[left + 1], copy ways[left])

  // A detour ends before one closure or another begins, or after they all have.
  starts = @works.filter_map(works => works.from).map(minute => minute * 60) + [48 * 3600]
  for deadline in Set.of(starts.filter(start => start > leaves)) {
    detours = @detours(job, here, leaves, deadline - 1)
    for to in left + 1..line.blocks.size {
      missed = 500 * line.stops.count(at => left < at < to)
      for way in so_far {
        for detour in detours.get(line.blocks[to]) else [] {
          late = way.time + max(leaves + detour_seconds(detour.time) - times[to], 0)
          if times[to] + late >= deadline { continue }
          _ = add_way(edit ways[to], Way {
            ..way,
            cost: way.cost + detour.cost + missed,
            time: late,
          })
        }

        // The line may come back to this junction, and then the bus can wait to go on from here.
        (next, goes_on) = (line.blocks[to], times[to] + way.time)
        if @may_drive(job, here, next)
            and not @is_closed(here, leaves, goes_on)
            and not @is_shut(here.to, leaves, goes_on) {
          cost = way.cost + @turn_cost(here, next) + missed
          _ = add_way(edit ways[to], Way { ..way, cost })
        }
      }
    }
  }
}

// The least cost of a course that keeps clear of closures that come and go.
fn Town.least_timed_cost(self, job: Job, late: Int, in_full: Bool) -> Int? {
  (line, times) = (@lines[job.line], @timetable(job))
  last = line.blocks.size - 1
  var ways = List.filled(line.blocks.size, List<Way>()), costs = List<Int>()
  for at, block in line.blocks {
    is_terminus = line.stops.has(at) and not in_full
    if at == 0 or is_terminus {
      _ = add_way(edit ways[at], Way {
        cost: 5000 * line.stops.count(stop => stop < at),
        time: late,
        only_stop: line.stop_to_add_to(at),
      })
    }

    // To cancel the trip costs as much as to serve this stop alone.
    if is_terminus and not @is_closed(block, times[at], times[at + 1] + late) {
      costs.push(5000 * (line.stops.size - 1))
    }

    ways[at].retain(way => not @is_closed(block, times[at], times[at + 1] + way.time))
    line.call_at(at, edit ways[at])
    for way in copy ways[at] {
      if (at == last or is_terminus) and way.only_stop is none {
        costs.push(way.cost + 5000 * line.stops.count(stop => stop > at))
      }

      if at < last and not @is_shut(block.to, times[at + 1], times[at + 1] + way.time) {
        _ = add_way(edit ways[at + 1], way)
      }
    }

    if at < last and not ways[at].is_empty() { @add_detours(job, at, edit ways) }
  }

  costs.min()
}

test "as closures come and go, a trip takes the best full course, and isn't cut for nothing" (
  seed: u32,
) {
  town = grid_towns.generate(seed, has_updates: each(false, true))
  results = run_program(town).results
  for index, late in start_delays(town, results) {
    (job, moves) = (results[index].job, results[index].moves)
    (line, listed) = (town.lines[job.line], town.listed_at(job.departs))
    cost = if is_run_in_full(line, moves) { town.cost_of(line, moves) } else { none }
    expect cost == listed.least_timed_cost(job, late, in_full: true)
    if cost is not none { continue }

    // To cancel a trip is to serve one stop at best.
    best_part = listed.least_timed_cost(job, late, in_full: false) else continue
    ends = moves.filter_map(move => move.at)
    kept = line.stops.count(at => ends.any(from => from <= at) and ends.any(to => at <= to))
    expect 5000 * (line.stops.size - max(kept, 1)) <= best_part
  }
}

// The program seldom needs this search, so it's tried here on trips that didn't.
test "the search that follows the clock finds the best course" (seed: u32, late: u8) {
  town = grid_towns.generate(seed)
  depot = depots.load(town.files())
  closed = closure_file.load(depot.map, "", town.closures_file())
  listing = listings.Listing.new(closed)
  for duty, planned in depot.duties {
    (job, trip) = (town.jobs[3 * duty + 1], planned.trips[1])
    (line, route) = (town.lines[job.line], depot.route_of(trip))
    problem = Problem { map: depot.map, route, height: trip.bus.height, listing, stop_worth: 500 }
    schedule = Schedule { departs: trip.departs, late }
    best_in_full = town.least_timed_cost(job, late, in_full: true)
    longest = problem.longest_timed_course(schedule)
    expect (longest?.stops_cut_off(route) == 0) == (best_in_full is not none)
    if longest is some(course) {
      expect course.journey(depot.map, route, trip.departs, late).is_clear_of(closed)
    }

    best = best_in_full else town.least_timed_cost(job, late, in_full: false)
    extent: Extent = if best_in_full is none { :any_part } else { :whole_route }
    if problem.best_timed_course(schedule, extent) is some(course) {
      expect course.journey(depot.map, route, trip.departs, late).is_clear_of(closed)
      expect town.cost_of(line, moves_along(town, depot, course)) == best
    } else {
      expect best is none or best == 5000 * (line.stops.size - 1)
    }
  }
}

// What a sheet says of one trip, leaving out which others share its diversion, and why.
fn directions_in(sheet: Str) -> Text {
  if sheet.contains("CANCELLED") { return "CANCELLED" }
  late = text_between(sheet, "up to ", " min late") else "0"
  "{late} min late. {sheet.cut_text(" Bus: ").1 else ""}"
}

test "an update never changes a trip that has left" (seed: u32) {
  town = grid_towns.generate(seed, has_updates: true)
  at_last = run_program(town).results
  for now in town.updates() {
    for index, before in run_program(town.known_at(now - 1)).results {
      if before.job.departs >= now { continue }
      expect at_last[index].moves == before.moves
      expect directions_in(at_last[index].sheet) == directions_in(before.sheet)
    }
  }
}

// The first and last second at which a bus may be somewhere.
data Span { from: Int, to: Int }

// When a bus that starts this late may be in the junction before a move, and on its block.
fn Town.spans(self, result: Result, late: Int, index: Int) -> (Span, Span) {
  (job, moves, times) = (result.job, result.moves, @timetable(result.job))
  left = moves[..index].filter_map(move => move.at).last() else -1
  detour = moves[index..].find_where(move => move.at is not none) else panic("it ends on its line")
  back = moves[index + detour].at else panic("that's on its line")
  delay = late + time_lost(self, job, moves[..index + detour + 1])
  junction = Span { from: times[left + 1], to: times[back] + delay }
  if detour > 0 { return (junction, junction) }

  goes_on = moves.get(index + 1)?.at else (back + 1)
  (junction, Span { from: times[back], to: times[goes_on] + delay })
}

// How soon a driver could begin a move, with nothing but the last stop and the sheet to hold them
// back. That's none between two stops where the bus keeps to its line.
fn Town.soonest(self, result: Result, index: Int) -> Int? {
  (line, moves) = (@lines[result.job.line], result.moves)
  from = try moves[..index].find_last_where(move => has_stop_on(line, move))
  to = index + (try moves[index..].find_where(move => has_stop_on(line, move)))
  if every at in from..to { moves[at].keeps_to_line(moves[at + 1]) } { return none }

  waits = @follow_sheet(line, result.sheet)[from + 1..index + 1].filter_map(it => it.wait_until)
  (waits + [(result.job.departs + (try moves[from].at)) * 60]).max()
}

// The first move that may take a bus into works that are listed at this minute, and their row.
fn Town.first_danger(self, result: Result, late: Int, now: Int) -> (Int, Int)? {
  for index, move in result.moves {
    (junction, block) = @spans(result, late, index)
    soonest = @soonest(result, index) else block.from
    for (span, is_junction) in [(junction, true), (block, false)] {
      from = max(min(span.from, soonest), now * 60)
      row = @works.find_where(works => {
        is_there = if is_junction {
          index > 0 and works.shuts(move.block.from)
        } else {
          works.blocks.has(move.block)
        }

        is_there
          and works.is_listed_at(now)
          and from <= span.to
          and works.is_in_force(from, span.to)
      })

      if row is some(found) { return (index, found) }
    }
  }

  none
}

// How each alert begins, and the row of its works, in the order that they should be made.
fn Town.alerts_needed(self, results: [Result], now: Int) -> List<(Text, Int)> {
  var alerts = List<(Int, Text, Int)>()
  for index, late in start_delays(self, results) {
    (job, moves) = (results[index].job, results[index].moves)
    if job.departs >= now { continue }
    (danger, row) = @first_danger(results[index], late, now) else continue
    line = @lines[job.line]
    stop = moves[..danger].last_where(move => has_stop_on(line, move)) else moves[0]
    due = job.departs + (stop.at else panic("a stop is on its line"))
    trip = "duty {job.duty}, on the {time_text(job.departs)} {line.number} to {line.towards}"
    alerts.push(
      (due, "Driver, {trip}. After Stop ({stop.block.stop_code()}), due {time_text(due)}", row)
    )
  }

  alerts.sorted_by(alert => alert.0).map(alert => (alert.1, alert.2))
}

fn alerts_in(summary: Str) -> List<(Text, Int)> {
  on_one_line(summary).split_text("ACTION NEEDED: Call ").list()[1..].map(alert => {
    row = text_between(alert, "(works ", ").")?.to_int() else panic("no closure in {alert}")
    ("{alert.cut_text(", it may meet ").0}", row)
  })
}

test "the summary names just the buses that have left and could still meet a closure" (seed: u32) {
  day = grid_towns.generate(seed, has_updates: true)
  for now in day.updates() {
    town = day.known_at(now)
    morning = run_program(town)
    expect alerts_in(morning.pages[0]) == town.alerts_needed(morning.results, now)
  }
}

// `withdrawn` has the names of the pages in the summary's list.
data Reprint { summary: Text, pages: List<Text>, withdrawn: List<Text>, needs_action: Bool }

fn run_changes(town: Town) -> Reprint {
  date = time.Date.of(2027, 1, 8) else panic("that's a date")
  depot = depots.load(town.files())
  output =
    changes_printout(depot, closure_file.load(depot.map, "", town.closures_file()), 500, date)
  printed = output.text.split_text("\u{c}\n").map(page => copy page)
  list = printed[0].cut_text("\nWithdraw\n--------\n").1 else ""
  Reprint {
    summary: printed[0],
    pages: printed[1..],
    withdrawn: list.lines().map(line => copy line.trim_prefix("  - ")),
    needs_action: output.needs_dispatcher,
  }
}

// What the list of pages to withdraw would call this one.
fn name_of(page: Str) -> Text {
  if text_between(page, "BUS STOP NOTICE: ", "\n") is some(stop) { return "Notice at {stop}" }
  "Sheet for duty {text_between(page, "SHEET: DUTY ", ",") else panic("what is {page}?")}"
}

fn below_date(page: Str) -> Text { page.cut_text("\n=").1 else panic("a page has a heading") }

fn Morning.page_named(self, name: Str) -> Text? {
  @pages[1..].first_where(page => name_of(page) == name)
}

// The trips that aren't over at this minute.
fn Town.still_to_end(self, results: [Result], now: Int) -> List<Result> {
  var left = List<Result>()
  for index, late in start_delays(self, results) {
    (job, times) = (results[index].job, @timetable(results[index].job))
    ends = times[times.size - 1] + late + time_lost(self, job, results[index].moves)
    if ends >= now * 60 { left.push(results[index]) }
  }

  left
}

// Whether the page of this name diverts, cancels or warns of any of these trips.
fn Town.is_about(self, name: Str, results: [Result]) -> Bool {
  results.any(result => {
    (not result.is_usual and name == "Sheet for duty {result.job.duty}")
      or @misses(result).any(miss => name.contains("({miss.absence.stop})"))
  })
}

test "with each update's changes handed out, every trip that isn't over has the right pages" (
  seed: u32,
) {
  day = grid_towns.generate(seed, has_updates: true, is_busy: each(false, true))
  var held = Map.of(run_program(day.known_at(-1)).pages[1..], page => (name_of(page), copy page))
  for now in day.updates() {
    town = day.known_at(now)
    (full, reprint) = (run_program(town), run_changes(town))
    for name in reprint.withdrawn { _ = held.swap_remove(name) }
    for page in reprint.pages { held[name_of(page)] = page }

    to_come = town.still_to_end(full.results, now)
    for result in to_come {
      sheet = sheet_for(result.job, held.values().map(page => page[..]))
      expect if sheet.is_empty() {
        result.is_usual
      } else {
        directions_in(sheet) == directions_in(result.sheet)
      }
    }

    for page in full.pages[1..] {
      if town.is_about(name_of(page), to_come) { expect held.has(name_of(page)) }
    }

    for name, page in held {
      latest = full.page_named(name) else panic("{name} is no longer needed")
      if name.starts_with("Notice") { expect below_date(page) == below_date(latest) }
    }
  }
}

test "--changes has just the trips and the pages that the latest update changed" (seed: u32) {
  town = grid_towns.generate(seed, has_updates: true, is_busy: each(false, true))
  now = town.updates().last() else return
  (before, full) = (run_program(town.known_at(now - 1)), run_program(town))
  changed = full.results.filter(result => {
    before.results.any(
      had => had.job == result.job and directions_in(had.sheet) != directions_in(result.sheet)
    )
  })

  var differing = Set.of(changed.map(result => "Sheet for duty {result.job.duty}"))
  for name in (before.pages[1..] + full.pages[1..]).map(page => name_of(page)) {
    texts = [before.page_named(name), full.page_named(name)].map(
      page => page.map(text => below_date(text))
    )
    if name.starts_with("Notice") and texts[0] != texts[1] { differing.add(name) }
  }

  (reprint, to_come) = (run_changes(town), town.still_to_end(full.results, now))
  expect reprint.pages == full.pages[1..].filter(
    page => differing.has(name_of(page)) and town.is_about(name_of(page), to_come)
  )
  expect reprint.withdrawn.sorted()
    == differing.keys().filter(name => not town.is_about(name, to_come)).sorted()
  expect reprint.summary.contains("Trips changed: {changed.size} of {town.jobs.size}\n")
  expect alerts_in(reprint.summary) == alerts_in(full.pages[0])

  stranded = changed.count(result => not is_run_in_full(town.lines[result.job.line], result.moves))
  expect (text_between(reprint.summary, "No way round for ", " ") else "0").to_int() == stranded
  expect reprint.needs_action == reprint.summary.contains("ACTION NEEDED")
}

test "the random updates have every kind of outcome" {
  towns = List.filled_by(60, seed => grid_towns.generate(u32(seed), has_updates: true))
  reprints = towns.filter(town => not town.updates().is_empty()).map(town => run_changes(town))
  seen = reprints.map(reprint => reprint.summary + reprint.pages.join("")).join("")
  for words in [
    "SINCE THE FIRST", "SINCE 00:", "SINCE 24:", "Call Driver", "No way round", "Trips changed: 0",
    "- Sheet for", "- Notice at", "DIVERSION SHEET", "BUS STOP NOTICE", "WAIT until",
  ] {
    expect seen.contains(words)
  }
}

test "the random towns have every kind of outcome" {
  var sheets_seen = "", notices = List<Text>()
  for seed in 0..300 {
    morning = run_program(grid_towns.generate(u32(seed)))
    for result in morning.results { sheets_seen.add(result.sheet) }
    notices.extend(morning.notices)
  }

  expect notices.any(notice => notice.count(" Route ") == 3)
  expect notices.any(notice => notice.contains(" min earlier."))
  expect sheets_seen.contains("[visit 1 of 2].") and sheets_seen.contains("[visit 2 of 2].")

  for words in [
    "as usual", "leave your route", "WAIT until 00:", "WAIT until 24:", "min late", "START at",
    "END at", "CANCELLED",
  ] {
    expect sheets_seen.contains(words)
  }

  for verb in ["bear", "turn", "turn sharp", "keep"] {
    expect sheets_seen.contains("{verb} LEFT") and sheets_seen.contains("{verb} RIGHT")
  }

  for words in ["STRAIGHT ON", "to stay on", "turn round", "1st from", "2nd from"] {
    expect sheets_seen.contains(words)
  }
}
