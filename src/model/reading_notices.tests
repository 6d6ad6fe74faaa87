// A passenger who reads each printed notice, and compares it with what the buses do.
import ../grid_towns { Block, Town, time_text }
import ./results { Result, run_program }
import ./texts { stop_in, text_between }

// Where a block's stop stands, in whole metres.
fn Town.stop_place(self, block: Block) -> (Int, Int) {
  (from, span) = (@places[block.from], @span(block))
  (part, whole) = (@stop_metres(block), @metres(block))
  (from.0 + span.0 * part / whole, from.1 + span.1 * part / whole)
}

fn Town.squared_gap(self, one: Block, other: Block) -> Int {
  (a, b) = (@stop_place(one), @stop_place(other))
  (a.0 - b.0).pow(2) + (a.1 - b.1).pow(2)
}

// A bus that won't call at a stop.
pub data Absence { stop: Text, route: Text, due: Text }

// A `Due at` line. Each of its entries is a time, or a run such as "07:04 to 09:04".
data DueLine { stop: Text, route: Text, entries: List<Text>, advice: Text }

fn due_lines(notices: [Text]) -> List<DueLine> {
  var lines = List<DueLine>()
  for notice in notices {
    for section in notice.split_text(" Route ").list()[1..] {
      route = section.cut_text(" ---").0
      for text in section.split_text("Due at: ").list()[1..] {
        times = text[..text.bytes.find_where(byte => byte is 'A'..='Z') else panic("no advice")]
        entries = times.trim().split_text(", ").map(entry => copy entry)
        lines.push(DueLine { stop: stop_in(notice), route, entries, advice: text })
      }
    }
  }

  lines
}

// Each minute in which a bus of this line's route is due at its stop, in order, as a watch shows
// it.
fn Town.minutes_due(self, due: DueLine) -> List<Text> {
  minutes = @jobs.flat_map(job => {
    line = @lines[job.line]
    line.stops
      .filter(at => line.title() == due.route and line.blocks[at].stop_code() == due.stop)
      .map(at => job.departs + at)
  })

  Set.of(minutes).keys().sorted().map(minute => time_text(minute % (24 * 60)))
}

// Where an entry begins and ends among these minutes.
fn ends_of(entry: Str, minutes: [Text]) -> (Int, Int) {
  (first, last) = entry.cut_text(" to ")
  (
    minutes.find_where(minute => minute == first) else panic("no bus begins {entry}"),
    minutes.find_where(minute => minute == (last else first)) else panic("no bus ends {entry}"),
  )
}

data Listing { absence: Absence, advice: Text, is_in_run: Bool }

// Each bus that the notices list. A passenger takes a run to list any that's due between its ends.
fn Town.read_notices(self, notices: [Text]) -> List<Listing> {
  var listed = List<Listing>()
  for line in due_lines(notices) {
    minutes = @minutes_due(line)
    for entry in line.entries {
      (first, last) = ends_of(entry, minutes)
      for due in minutes[first..last + 1] {
        absence = Absence { stop: line.stop, route: line.route, due }
        listed.push(Listing { absence, advice: line.advice, is_in_run: entry.contains(" to ") })
      }
    }
  }

  listed
}

// A call that a bus misses, and the stops at which that bus does call, in order. `minutes_after`
// has how long after the missed call each of those is due, which is negative if it's before.
pub data Miss { absence: Absence, block: Block, served: List<Block>, minutes_after: List<Int> }

pub fn missed_calls(town: Town, result: Result) -> List<Miss> {
  line = town.lines[result.job.line]
  made = line.stops.filter(at => result.moves.any(move => move.at == at))
  line.stops.filter(at => not made.has(at)).map(at => Miss {
    absence: Absence {
      stop: line.blocks[at].stop_code(),
      route: line.title(),
      due: time_text((result.job.departs + at) % (24 * 60)),
    },
    block: line.blocks[at],
    served: made.map(call => line.blocks[call]),
    minutes_after: made.map(call => call - at),
  })
}

// Whether the advice names the nearest of these stops, or names none if there are none.
fn Town.names_nearest(self, advice: Str, here: Block, stops: [Block]) -> Bool {
  if stops.is_empty() { return not advice.contains("Stop (") }

  named = stops.first_where(stop => stop.stop_code() == stop_in(advice)) else return false
  walk = text_between(advice, "about ", " m ")?.replace(",", "").to_int() else 0
  (F64(walk) - F64(@squared_gap(here, named)).sqrt()).abs() <= 5.5  // It's given to 10 m.
    and stops.all(other => @squared_gap(here, named) <= @squared_gap(here, other))
}

fn Town.is_good_advice(self, advice: Str, miss: Miss, untouched: [Block]) -> Bool {
  if advice.contains("Cancelled.") != miss.served.is_empty() { return false }

  others = miss.served.filter(stop => stop != miss.block)
  if others.is_empty() { return @names_nearest(advice, miss.block, untouched) }

  first_call = miss.served.find_where(stop => stop.stop_code() == stop_in(advice))
  var leaves = List<Int>()
  for at in 0..miss.served.size - 1 {
    if miss.served[at].stop_code() == stop_in(advice) { leaves.push(miss.minutes_after[at]) }
  }

  earlier = if leaves.all(after => after < 0) {
    leaves.last().map(after => "{-after}")
  } else {
    none
  }

  @names_nearest(advice, miss.block, others)
    and advice.contains("ends its trip") == (first_call == miss.served.size - 1)
    and text_between(advice, "The bus leaves there ", " min earlier.") == earlier
}

test "the printed notices list each missed bus and its nearest stop, and no others" (seed: u32) {
  town = grid_towns.generate(seed, is_busy: each(false, true))
  morning = run_program(town)
  listed = town.read_notices(morning.notices)
  misses = morning.results.flat_map(result => missed_calls(town, result))
  missed_stops = Set.of(misses.map(miss => miss.block))
  untouched = town.jobs
    .flat_map(job => town.lines[job.line].stops.map(at => town.lines[job.line].blocks[at]))
    .filter(stop => not missed_stops.has(stop))

  expect morning.notices.size == missed_stops.size
  for miss in misses {
    entries = listed.filter(entry => entry.absence == miss.absence)
    expect entries.any(entry => town.is_good_advice(entry.advice, miss, untouched))

    // A run doesn't show how many of its buses are due in the same minute.
    unshown = misses.count(other => other.absence == miss.absence) - entries.size
    expect unshown == 0 or (unshown > 0 and entries.any(entry => entry.is_in_run))
  }

  for entry in listed {
    expect misses.any(
      miss => miss.absence == entry.absence and town.is_good_advice(entry.advice, miss, untouched)
    )
  }
}

test "a line's times are shortened just where five or more have no other bus between" (seed: u32) {
  town = grid_towns.generate(seed, is_busy: true)
  morning = run_program(town)
  misses = morning.results.flat_map(result => missed_calls(town, result))
  for line in due_lines(morning.notices) {
    minutes = town.minutes_due(line)
    var unbroken = List<List<Text>>(), reached = -2
    for entry in line.entries {
      (first, last) = ends_of(entry, minutes)
      expect reached <= first <= last
      if first > reached + 1 { unbroken.push([]) }
      unbroken[unbroken.size - 1].push(entry)
      reached = last
    }

    for entries in unbroken {
      if entries.any(entry => entry.contains(" to ")) {
        (first, last) = ends_of(entries[0], minutes)
        buses = minutes[first..last + 1].sum(due => {
          misses.count(miss => miss.absence == Absence { stop: line.stop, route: line.route, due })
        })

        expect entries.size == 1 and buses >= 5
      } else {
        expect entries.size <= 4
      }
    }
  }
}

test "the busy towns have runs of every kind" {
  lines = List
    .filled_by(60, seed => {
      due_lines(run_program(grid_towns.generate(u32(seed), is_busy: true)).notices)
    })
    .flat_map(found => found)

  runs = lines.map(line => line.entries.count(entry => entry.contains(" to ")))
  expect runs.has(1) and runs.has(2)
  expect any at, line in lines { runs[at] == 0 and line.entries.size >= 5 }
  expect any at, line in lines { runs[at] == 1 and line.entries.size > 1 }
  expect any at, line in lines { runs[at] > 0 and line.advice.contains("Cancelled.") }
  expect lines.any(
    line => line.entries[0].starts_with("23:") and line.entries[0].contains("to 00:")
  )
}
