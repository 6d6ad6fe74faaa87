// A driver who knows the line, and does just what the printed sheet says.
import ../grid_towns { Block, Line, Town, time_text, words_for }
import ./results { run_program }
import ./texts { stop_in, text_between }

// The index of the call that a sentence names, as in "Stop (J01-J02) [visit 2 of 2]".
fn Line.call_in(self, text: Str) -> Int {
  sentence = text.cut('.').0
  visits = @stops.filter(at => @blocks[at].stop_code() == stop_in(sentence))
  if visits.size == 1 { return visits[0] }

  number = text_between(sentence, "[visit ", " of {visits.size}]")?.to_int()
  visits[(number else panic("which visit is meant by {sentence}?")) - 1]
}

// The streets that can be entered at the end of a block, from left to right.
fn Town.exits(self, here: Block) -> List<Block> {
  @blocks_from[here.to]
    .filter(next => not @no_entry.has(next))
    .sorted_by(next => -@angle(here, next))
}

// A driver who's told nothing follows the street round a bend, and goes straight on at a junction.
fn Town.carry_on(self, here: Block) -> Block {
  is_bend = @blocks_from[here.to].size == 2
  ways = @exits(here).filter(next => {
    if is_bend {
      next != here.reversed()
    } else {
      words_for(@angle(here, next)) == "go STRAIGHT ON"
    }
  })

  expect ways.size == 1
  ways[0]
}

// The street that a step's lefts and rights lead to. Its name only settles a dead heat.
fn Town.obey(self, here: Block, step: Str) -> Block {
  is_fork = step.contains("keep ")
  ways = @exits(here).filter(next => {
    angle = @angle(here, next)
    if is_fork { angle.abs() < 45.0 } else { step.contains(words_for(angle)) }
  })

  var index = 0
  if is_fork {
    expect ways.size > 1
    if step.contains("keep RIGHT") { index = ways.size - 1 }
  } else if text_between(step, "take the ", " from the left") is some(ordinal) {
    expect step.contains("({ways.size} streets")
    index = ["1st", "2nd", "3rd", "4th", "5th"].find(ordinal) else panic("no number in {step}")
  } else {
    expect ways.size == 1
  }

  ways.first_where(next => {
    @angle(here, next) == @angle(here, ways[index]) and step.contains(" {@street_of(next).name}")
  }) else panic("the wrong street is named in {step}")
}

// A block that a driver covers, and the second before which the sheet says not to enter it.
pub data Driven { block: Block, wait_until: Int? = none }

fn without_waiting(blocks: [Block]) -> List<Driven> { blocks.map(block => Driven { block }) }

fn wait_in(step: Str) -> Int? {
  (hours, minutes) = (try text_between(step, "WAIT until ", " ")).cut(':')
  ((try hours.to_int()) * 60 + (try minutes?.to_int())) * 60
}

// The blocks that a driver covers, who knows the line and does just what the sheet says.
pub fn follow_sheet(town: Town, line: Line, sheet: Str) -> List<Driven> {
  if sheet.contains("CANCELLED") { return [] }

  var at = 0, end = line.blocks.size - 1
  if text_between(sheet, "START at ", ".") is some(stop) { at = line.call_in(stop) }
  if text_between(sheet, "END at ", ".") is some(stop) { end = line.call_in(stop) }

  var driven = without_waiting([line.blocks[at]])
  for part in sheet.split_text("Call at ").list()[1..] {
    driven.append(without_waiting(line.blocks[at + 1..line.call_in(part) + 1]))
    var here = driven[driven.size - 1].block
    var metres_on = town.stop_metres(here)  // how far along its block the bus is
    for step in part.split_text("After ").list()[1..] {
      metres_on += step.cut(' ').0.replace(",", "").to_int() else panic("no distance in {step}")
      while metres_on > town.metres(here) {
        metres_on -= town.metres(here)
        here = town.carry_on(here)
        driven.push(Driven { block: here })
      }

      if step.contains("call at") {
        at = line.call_in(step)
        expect here == line.blocks[at] and metres_on == town.stop_metres(here)
        continue
      }

      expect metres_on == town.metres(here)
      here = town.obey(here, step)
      driven.push(Driven { block: here, wait_until: wait_in(step) })
      metres_on = 0
    }
  }

  driven + without_waiting(line.blocks[at + 1..end + 1])
}

test "a driver who follows the sheet drives the course that was planned" (seed: u32) {
  town = grid_towns.generate(seed)
  for result in run_program(town).results {
    expect follow_sheet(town, town.lines[result.job.line], result.sheet).map(it => it.block)
      == result.moves.map(move => move.block)

    var departures = 0
    for at in 1..result.moves.size {
      move = result.moves[at - 1]
      if move.at is not none and not move.keeps_to_line(result.moves[at]) { departures += 1 }
    }

    expect result.sheet.count("leave your route") == departures
  }
}

// Drives from one stop to the next with only a watch and the sheet, leaving when the bus is due to.
// It stays at the second stop until it's due there. Times are in milliseconds.
fn Town.hurry(self, driven: [Driven], leaves: Int, due: Int, pace: Int) {
  var now = leaves
  for index, it in driven {
    entered = now
    now = if driven.get(index + 1) is some(next) {
      metres = @metres(it.block) - (if index == 0 { @stop_metres(it.block) } else { 0 })
      max(now + metres * pace, (next.wait_until else 0) * 1000)
    } else {
      max(now, due)
    }

    expect not @is_closed(it.block, entered / 1000, now / 1000)

    // The way into the first block came before its stop, so it's checked with the directions that
    // led there.
    if index == 0 { continue }
    expect not @is_shut(it.block.from, entered / 1000, entered / 1000)

    // Nobody is kept waiting, except for a street or a junction that's closed until then.
    if it.wait_until is some(time) {
      expect leaves < time * 1000 <= due
      expect @is_closed(it.block, time - 1, time - 1) or @is_shut(it.block.from, time - 1, time - 1)
    }
  }
}

test "however quick a detour is, a driver who follows the sheet meets no closure" (seed: u32) {
  town = grid_towns.generate(seed, has_updates: each(false, true))
  for result in run_program(town).results {
    line = town.lines[result.job.line]
    driven = follow_sheet(town, line, result.sheet)
    calls = line.stops.filter_map(stop => {
      index = try result.moves.find_where(move => move.at == stop)
      (index, (result.job.departs + stop) * 60_000)
    })

    for at in 1..calls.size {
      ((from, leaves), (to, due)) = (calls[at - 1], calls[at])
      is_usual = every index in from..to {
        result.moves[index].keeps_to_line(result.moves[index + 1])
      }

      if is_usual { continue }
      for pace in [0, 50] {
        town.listed_at(result.job.departs).hurry(driven[from..to + 1], leaves, due, pace)
      }
    }
  }
}

test "a sheet gives its trips' and closures' times as the depot writes them" (seed: u32) {
  town = grid_towns.generate(seed)
  for result in run_program(town).results {
    if result.is_usual or result.moves.is_empty() { continue }
    trips = text_between(result.sheet, "Trips: ", " Closed: ") else panic("no list of trips")
    expect trips.contains(time_text(result.job.departs))
    for index in result.causes {
      for time in [town.works[index].from, town.works[index].until] {
        if time is some(minute) and minute > 0 { expect result.sheet.contains(time_text(minute)) }
      }
    }
  }
}

test "a sheet lists the calls that its bus misses" (seed: u32) {
  town = grid_towns.generate(seed)
  for result in run_program(town).results {
    if result.is_usual or result.moves.is_empty() { continue }
    line = town.lines[result.job.line]
    listed = text_between(result.sheet, "Misses: ", " at ") else panic("no list of missed stops")
    expect listed.split_text("Stop (").list()[1..].map(call => line.call_in("Stop ({call}"))
      == line.stops.filter(at => not result.moves.any(move => move.at == at))
  }
}

test "the random towns have every kind of outcome" {
  var sheets_seen = "", notices = List<Text>()
  for seed in 0..300 {
    morning = run_program(grid_towns.generate(u32(seed)))
    for result in morning.results { sheets_seen.add(result.sheet) }
    notices.extend(morning.notices)
  }

  expect notices.any(notice => notice.count(" Route ") == 3)
  expect notices.any(notice => notice.contains(" min earlier."))
  expect sheets_seen.contains("[visit 1 of 2].") and sheets_seen.contains("[visit 2 of 2].")

  for words in [
    "as usual", "leave your route", "WAIT until 00:", "WAIT until 24:", "min late", "START at",
    "END at", "CANCELLED",
  ] {
    expect sheets_seen.contains(words)
  }

  for verb in ["bear", "turn", "turn sharp", "keep"] {
    expect sheets_seen.contains("{verb} LEFT") and sheets_seen.contains("{verb} RIGHT")
  }

  for words in ["STRAIGHT ON", "to stay on", "turn round", "1st from", "2nd from"] {
    expect sheets_seen.contains(words)
  }
}
