// The times on one of a notice's `Due at` lines, with each long run given as its first and last.
import ./clock

const shortest_run = 5

type Entry = one(Int) | run(first: Int, last: Int)

// `times` is when the line's buses are due, in order. `timetable` is when any bus of their route
// is due at that stop, whether it calls or not.
pub fn text(times: [Int], timetable: [Int]) -> Text {
  entries(times, timetable).map(entry => entry.text()).join(", ")
}

fn Entry.text(self) -> Text {
  match self {
    :one(time) => clock.public_text(time)
    :run(first, last) => "{clock.public_text(first)} to {clock.public_text(last)}"
  }
}

// How long a passenger's watch takes to get from one time to another.
spec fn wait(from: Int, to: Int) -> Int { (to - from).floor_mod(24 * 60 * 60) }

// Whether a passenger would take this entry to mean a bus that's due then.
spec fn takes_in(entry: Entry, due: Int) -> Bool {
  match entry {
    :one(time) => wait(time, due) == 0
    :run(first, last) => wait(first, due) <= wait(first, last)
  }
}

spec fn is_made_of(entry: Entry, times: [Int]) -> Bool {
  match entry {
    :one(time) => times.has(time)
    :run(first, last) => times.has(first) and times.has(last)
  }
}

// A passenger takes the advice under a run for any bus between its ends. So a run stops short of a
// bus that calls as usual or needs other advice, and of a whole turn of the clock.
fn entries(times: [Int], timetable: [Int]) -> List<Entry> {
  require times.is_sorted()

  // A run begins and ends with times at which the line's buses are due.
  claim every entry in result { is_made_of(entry, times) }

  // Nobody is left waiting for a bus that won't come.
  claim every time in times {
    any entry in result { takes_in(entry, time) }
  }

  // Nobody is given this line's advice who wouldn't be if it listed every time.
  claim every entry in result {
    every due in timetable {
      not takes_in(entry, due) or any time in times { wait(time, due) == 0 }
    }
  }

  others = not_listed(times, timetable)
  var entries = List<Entry>(), start = 0
  while start < times.size {
    invariant every at in 0..start {
      any entry in entries { takes_in(entry, times[at]) }
    }

    end = end_of_run(times, start, others)
    if end - start >= shortest_run {
      entries.push(:run(times[start], times[end - 1]))
      start = end
    } else {
      entries.push(:one(times[start]))
      start += 1
    }
  }

  entries
}

// The times in the timetable that a watch can tell from all of the line's.
fn not_listed(times: [Int], timetable: [Int]) -> List<Int> {
  claim every due in timetable {
    result.has(due) or any time in times { wait(time, due) == 0 }
  }

  claim every other in result {
    every time in times { wait(time, other) != 0 }
  }

  listed = Set.of(times.map(time => time.floor_mod(clock.day)))
  timetable.filter(due => not listed.has(due.floor_mod(clock.day)))
}

// The position just after the longest run that can begin at `start`.
fn end_of_run(times: [Int], start: Size, others: [Int]) -> Size {
  claim start < result <= times.size
  claim result == start + 1 or times[result - 1] - times[start] < 24 * 60 * 60
  claim result == start + 1
    or every other in others { times[result - 1] - times[start] < wait(times[start], other) }

  first = times[start]
  room = others.map(other => (other - first).floor_mod(clock.day)).min() else clock.day
  var end = start + 1
  while end < times.size and times[end] - first < room { end += 1 }
  end
}
