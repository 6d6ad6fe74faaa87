// The times at which the dispatcher changed the closures.
import ./closures { Closure }

// The latest update, and the time of the one before it.
pub data Update { now: Int, previous: Int? }

pub fn latest(closures: [Closure]) -> Update? {
  times =
    closures.filter_map(closure => closure.added) + closures.filter_map(closure => closure.removed)
  now = try times.max()
  Update { now, previous: times.filter(time => time < now).max() }
}
