// The times on one of a notice's `Due at` lines, with each long run given as its first and last.
import ./clock

const shortest_run = 5

type Entry = one(Int) | run(first: Int, last: Int)

// `times` is when the line's buses are due, in order. `timetable` is when any bus of their route
// is due at that stop, whether it calls or not.
pub fn text(times: [Int], timetable: [Int]) -> Text {
  entries(times, timetable).map(entry => entry.text()).join(", ")
}

fn Entry.text(self) -> Text {
  match self {
    :one(time) => clock.public_text(time)
    :run(first, last) => "{clock.public_text(first)} to {clock.public_text(last)}"
  }
}

// A passenger takes the advice under a run for any bus between its ends. So a run stops short of a
// bus that calls as usual or needs other advice, and of a whole turn of the clock.
fn entries(times: [Int], timetable: [Int]) -> List<Entry> {
  require times.is_sorted()

  listed = Set.of(times.map(time => time.floor_mod(clock.day)))
  others = timetable.filter(time => not listed.has(time.floor_mod(clock.day)))

  var entries = List<Entry>(), start = 0
  while start < times.size {
    first = times[start]
    room = others.map(other => (other - first).floor_mod(clock.day)).min() else clock.day
    var end = start + 1
    while end < times.size and times[end] - first < room { end += 1 }

    if end - start >= shortest_run {
      entries.push(:run(first, times[end - 1]))
    } else {
      for time in times[start..end] { entries.push(:one(time)) }
    }

    start = end
  }

  entries
}
