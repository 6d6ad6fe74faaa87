// What the latest update changed: which trips, and so which pages to hand out or withdraw.
import ./clock
import ./depots { Depot }
import ./directions { Gap }
import ./notices
import ./pages { Dateline, Page }
import ./plans { DutyPlan, Outcome, Run }
import ./posters
import ./routes { StopId }

pub data Changes {
  trips: List<DutyPlan>,  // each duty, with just those of its trips that have changed
  sheets: Handout<DutyPlan, DutyPlan>,
  notices: Handout<Page, StopId>,
}

// The pages of one kind to print, and those to take back.
pub data Handout<New, Old> { printed: List<New> = [], withdrawn: List<Old> = [] }

// `now` is the time of the update that made one of these days into the other.
pub fn between(
  depot: Depot,
  before: [DutyPlan],
  after: [DutyPlan],
  now: Int,
  dateline: Dateline,
) -> Changes {
  trips = List.filled_by(after.size, duty => changed_trips(before[duty], after[duty]))
  Changes {
    trips,
    sheets: sheets_for(depot, after, trips, now),
    notices: notices_for(depot, before, after, now, dateline),
  }
}

// All that a sheet tells a driver to do on one trip. The gaps have its waits.
data Orders { outcome: Outcome, gaps: List<Gap>, minutes_late: Int? }

fn orders_for(run: Run) -> Orders {
  minutes_late = if run.outcome is :cancelled { none } else { run.late.ceil_div(clock.minute) }
  Orders { outcome: run.outcome, gaps: run.gaps, minutes_late }
}

fn changed_trips(before: DutyPlan, after: DutyPlan) -> DutyPlan {
  var runs = List<Run>()
  for at, run in after.runs {
    if orders_for(run) != orders_for(before.runs[at]) { runs.push(run) }
  }

  DutyPlan { name: after.name, driver: after.driver, runs }
}

fn sheets_for(
  depot: Depot,
  day: [DutyPlan],
  changed: [DutyPlan],
  now: Int,
) -> Handout<DutyPlan, DutyPlan> {
  // No driver loses directions that they still need, or is left with old ones.
  claim every plan in result.withdrawn {
    every run in plan.runs { run.outcome is :usual or run.is_over(depot, now) }
  }

  claim every duty, plan in day {
    changed[duty].runs.is_empty() or result.printed.has(plan) or result.withdrawn.has(plan)
  }

  var sheets = Handout<DutyPlan, DutyPlan> {}
  for duty, plan in day {
    if changed[duty].runs.is_empty() { continue }
    if plan.runs.all(run => run.outcome is :usual or run.is_over(depot, now)) {
      sheets.withdrawn.push(plan)
    } else {
      sheets.printed.push(plan)
    }
  }

  sheets
}

fn notices_for(
  depot: Depot,
  before: [DutyPlan],
  after: [DutyPlan],
  now: Int,
  dateline: Dateline,
) -> Handout<Page, StopId> {
  // No notice comes down while a bus that misses its stop is still to come.
  claim every stop in result.withdrawn {
    every plan in after {
      every run in plan.runs {
        run.is_over(depot, now)
          or every call in depot.route_of(run.trip).calls { call.stop != stop or run.makes(call) }
      }
    }
  }

  runs = after.flat_map(plan => plan.runs)
  needed = notices.by_stop(depot.network, runs.filter(run => not run.is_over(depot, now)))

  // The old notices get the new date too, so that only what's below it can differ.
  old_pages = posters.all_pages(depot, before.flat_map(plan => plan.runs), dateline)
  new_pages = posters.all_pages(depot, runs, dateline)

  var handout = Handout<Page, StopId> {}
  for stop in Set.of(old_pages.keys() + new_pages.keys()).keys().sorted() {
    if old_pages.get(stop) == new_pages.get(stop) { continue }
    if needed.has(stop) {
      handout.printed.push(new_pages[stop])
    } else {
      handout.withdrawn.push(stop)
    }
  }

  handout
}
