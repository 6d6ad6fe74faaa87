// The times at which the dispatcher changed the closures.
import ./closures { Closure }

// The latest update, and the time of the one before it.
pub data Update { now: Int, previous: Int? }

pub fn latest(closures: [Closure]) -> Update? {
  times =
    closures.filter_map(closure => closure.added) + closures.filter_map(closure => closure.removed)
  now = try times.max()
  Update { now, previous: times.filter(time => time < now).max() }
}

// The closures as they stood just before this update.
pub fn Update.undo(self, closures: [Closure]) -> List<Closure> {
  closures.filter(closure => closure.added != @now).map(closure => Closure {
    ..closure,
    removed: if closure.removed == @now { none } else { closure.removed },
  })
}
