// What the latest update changed: which trips, and so which pages to hand out or withdraw.
import ./clock
import ./depots { Depot }
import ./directions { Gap }
import ./notices
import ./pages { Dateline, Page }
import ./plans { DutyPlan, Outcome, TripPlan }
import ./posters
import ./routes { StopId }

pub data Changes {
  duties: List<DutyPlan>,  // each duty, with just those of its trips that have changed
  sheets: Handout<DutyPlan, DutyPlan>,
  notices: Handout<Page, StopId>,
}

// The pages of one kind to print, and those to take back.
pub data Handout<New, Old> { printed: List<New> = [], withdrawn: List<Old> = [] }

// `now` is the time of the update that made one of these days into the other.
pub fn between(
  depot: Depot,
  before: [DutyPlan],
  after: [DutyPlan],
  now: Int,
  dateline: Dateline,
) -> Changes {
  duties = List.filled_by(after.size, at => changed_trips(before[at], after[at]))
  Changes {
    duties,
    sheets: sheets_for(depot, after, duties, now),
    notices: notices_for(depot, before, after, now, dateline),
  }
}

// All that a sheet tells a driver to do on one trip. The gaps have its waits.
data Orders { outcome: Outcome, gaps: List<Gap>, minutes_late: Int? }

fn orders_for(plan: TripPlan) -> Orders {
  minutes_late = if plan.outcome is :cancelled { none } else { plan.late.ceil_div(clock.minute) }
  Orders { outcome: plan.outcome, gaps: plan.gaps, minutes_late }
}

fn changed_trips(before: DutyPlan, after: DutyPlan) -> DutyPlan {
  var plans = List<TripPlan>()
  for at, plan in after.trips {
    if orders_for(plan) != orders_for(before.trips[at]) { plans.push(plan) }
  }

  DutyPlan { name: after.name, driver: after.driver, trips: plans }
}

fn sheets_for(
  depot: Depot,
  day: [DutyPlan],
  changed: [DutyPlan],
  now: Int,
) -> Handout<DutyPlan, DutyPlan> {
  // No driver loses directions that they still need, or is left with old ones.
  claim every duty in result.withdrawn {
    every plan in duty.trips { plan.outcome is :usual or plan.is_over(depot, now) }
  }

  claim every at, duty in day {
    changed[at].trips.is_empty() or result.printed.has(duty) or result.withdrawn.has(duty)
  }

  var sheets = Handout<DutyPlan, DutyPlan> {}
  for at, duty in day {
    if changed[at].trips.is_empty() { continue }
    if duty.trips.all(plan => plan.outcome is :usual or plan.is_over(depot, now)) {
      sheets.withdrawn.push(duty)
    } else {
      sheets.printed.push(duty)
    }
  }

  sheets
}

fn notices_for(
  depot: Depot,
  before: [DutyPlan],
  after: [DutyPlan],
  now: Int,
  dateline: Dateline,
) -> Handout<Page, StopId> {
  // No notice comes down while a bus that misses its stop is still to come.
  claim every stop in result.withdrawn {
    every duty in after {
      every plan in duty.trips {
        plan.is_over(depot, now)
          or every call in depot.route_of(plan.trip).calls { call.stop != stop or plan.makes(call) }
      }
    }
  }

  plans = after.flat_map(duty => duty.trips)
  needed = notices.by_stop(depot.network, plans.filter(plan => not plan.is_over(depot, now)))

  // The old notices get the new date too, so that only what's below it can differ.
  old_pages = posters.all_pages(depot, before.flat_map(duty => duty.trips), dateline)
  new_pages = posters.all_pages(depot, plans, dateline)

  var handout = Handout<Page, StopId> {}
  for stop in Set.of(old_pages.keys() + new_pages.keys()).keys().sorted() {
    if old_pages.get(stop) == new_pages.get(stop) { continue }
    if needed.has(stop) {
      handout.printed.push(new_pages[stop])
    } else {
      handout.withdrawn.push(stop)
    }
  }

  handout
}
