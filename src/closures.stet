// The day's closures: which links and junctions each one shuts, and when.
import ./clock
import ./streets { JunctionId, LinkId }

// From one time up to, but not including, another. With no `until`, it lasts the rest of the day.
pub data Period { from: Int, until: Int? } where if until is some(end) { from < end } else { true }

// Which of the file's closures this is, counting from 0.
pub type RowNumber = Size

// A closure shuts its links in both directions, and the junctions between them. `place` describes
// them for people. `added` and `removed` are when the dispatcher listed it and struck it out.
pub data Closure {
  row: RowNumber,
  place: Text,
  // These are shared, since each trip gets a copy of the closures that are listed for it.
  links: Frozen<Set<LinkId>>,
  junctions: Frozen<Set<JunctionId>>,
  period: Period,
  reason: Text?,
  added: Int?,
  removed: Int?,
}

pub spec fn Period.includes(self, time: Int) -> Bool {
  @from <= time and not (@until is some(end) and end <= time)
}

pub fn Period.is_over_by(self, time: Int) -> Bool { @until is some(end) and end <= time }

// Whether any time from `earliest` to `latest`, both included, is in this period.
pub fn Period.overlaps(self, earliest: Int, latest: Int) -> Bool {
  claim result == any time: Int { earliest <= time <= latest and @includes(time) }

  first = max(earliest, @from)
  is_over = @is_over_by(first)
  prove if first <= latest and not is_over { earliest <= first <= latest and @includes(first) }
  first <= latest and not is_over
}

pub fn Period.text(self) -> Text {
  from = clock.depot_text(@from)
  match @until {
    some(end) => "{from} to {clock.depot_text(end)}"
    none if @from == 0 => "all day"
    none => "from {from}"
  }
}

pub fn Closure.text(self) -> Text {
  why = if @reason is some(reason) { " ({reason})" } else { "" }
  "{@place}, {@period.text()}{why}"
}

pub fn Closure.is_listed_at(self, time: Int) -> Bool {
  claim result == ((@added else time) <= time < (@removed else (time + 1)))

  not (@added is some(start) and time < start) and not (@removed is some(end) and end <= time)
}

// The closures that the dispatcher knows of at this time, whether or not they're in force.
pub fn listed_at(closures: [Closure], time: Int) -> List<Closure> {
  closures.filter(closure => closure.is_listed_at(time))
}
