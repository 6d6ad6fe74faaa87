// The dispatcher's page: what each closure does, and which trips change.
import ./alerts { Alert }
import ./changes { Changes }
import ./clock
import ./closures { Closure }
import ./depots { Depot }
import ./pages { Dateline, Page }
import ./plans { DutyPlan, Run, long_delay_minutes }

pub fn page(
  depot: Depot,
  closures: [Closure],
  day: [DutyPlan],
  alerts: [Alert],
  dateline: Dateline,
) -> Page {
  var page = Page.new("DIVERSIONS: DISPATCHER'S SUMMARY", dateline.depot_text())
  changed = day.sum(plan => plan.runs.count(run => run.outcome is not :usual))
  page.add("Trips changed: {changed} of {day.sum(plan => plan.runs.size)}")
  page.add("Duties with a sheet: {day.count(plan => plan.is_affected())} of {day.size}")
  add_actions(edit page, depot, day, alerts)
  add_closures(edit page, closures, day)
  for plan in day {
    add_duty(edit page, depot, plan, plan.runs.filter(run => run.outcome is not :usual))
  }

  page
}

// The page for just what the latest update changed. `previous` is the time of the update before.
pub fn changes_page(
  depot: Depot,
  closures: [Closure],
  day: [DutyPlan],
  changes: Changes,
  alerts: [Alert],
  previous: Int?,
  dateline: Dateline,
) -> Page {
  since = previous.map(time => clock.depot_text(time)) else "THE FIRST PRINTOUT"
  var page = Page.new("DIVERSIONS: CHANGES SINCE {since}", dateline.depot_text())
  changed = changes.trips.sum(plan => plan.runs.size)
  page.add("Trips changed: {changed} of {day.sum(plan => plan.runs.size)}")
  page.add("Duties with a new sheet: {changes.sheets.printed.size} of {day.size}")
  add_actions(edit page, depot, changes.trips, alerts)
  add_closures(edit page, closures, day)
  for plan in changes.trips { add_duty(edit page, depot, plan, plan.runs) }

  withdrawn = changes.sheets.withdrawn.map(plan => "Sheet for duty {plan.name}")
    + changes.notices.withdrawn.map(stop => "Notice at {depot.stop_and_street(stop)}")
  if not withdrawn.is_empty() { page.add_heading("Withdraw") }
  for name in withdrawn { page.add(name, lead: "  - ") }
  page
}

// Whether a summary of these plans and alerts has an ACTION NEEDED paragraph.
pub fn needs_action(depot: Depot, day: [DutyPlan], alerts: [Alert]) -> Bool {
  not alerts.is_empty() or count_stranded(depot, day) > 0 or count_long_delays(depot, day) > 0
}

fn count_stranded(depot: Depot, day: [DutyPlan]) -> Int {
  day.sum(plan => plan.runs.count(run => run.is_stranded(depot)))
}

fn count_long_delays(depot: Depot, day: [DutyPlan]) -> Int {
  day.sum(plan => plan.runs.count(run => run.has_long_delay(depot)))
}

fn add_actions(edit page: Page, depot: Depot, day: [DutyPlan], alerts: [Alert]) {
  for alert in alerts {
    page.add_gap()
    page.add(call_text(depot, alert), lead: "ACTION NEEDED: ")
  }

  stranded = count_stranded(depot, day)
  if stranded > 0 {
    page.add_gap()
    page.add(
      "No way round for {stranded.with_noun("trip", "trips")}, marked CUT SHORT or CANCELLED below. "
        + "The drivers are told to call control.",
      lead: "ACTION NEEDED: ",
    )
  }

  delayed = count_long_delays(depot, day)
  if delayed > 0 {
    page.add_gap()
    page.add(
      "{delayed.with_noun("trip", "trips")} may run over {long_delay_minutes} min late, "
        + "marked LONG DELAY below.",
      lead: "ACTION NEEDED: ",
    )
  }
}

fn add_closures(edit page: Page, closures: [Closure], day: [DutyPlan]) {
  page.add_heading("Closures")
  if closures.is_empty() { page.add("None.", lead: "  ") }
  for closure in closures {
    count = day.sum(plan => plan.runs.count(run => run.causes.has(closure.row)))
    page.add(
      "{history(closure)}{closure.text()}: in the way of {count.with_noun("trip", "trips")}",
      lead: "  - ",
    )
  }
}

fn add_duty(edit page: Page, depot: Depot, plan: DutyPlan, runs: [Run]) {
  if runs.is_empty() { return }
  page.add_heading("Duty {plan.name}: {plan.driver}")
  page.add_table(runs.map(run => row(depot, run)))
}

fn call_text(depot: Depot, alert: Alert) -> Text {
  (trip, stop) = (alert.trip, depot.network.stops[alert.after.stop])
  "Call {alert.driver}, duty {alert.duty}, "
    + "on the {clock.depot_text(trip.departs)} {depot.route_of(trip).title()}. "
    + "After {stop.title()}, due {clock.depot_text(trip.departs + alert.after.due)}, "
    + "it may meet {alert.closure.text()}."
}

fn history(closure: Closure) -> Text {
  if closure.removed is some(time) { return "Removed at {clock.depot_text(time)}: " }
  if closure.added is some(time) { "Added at {clock.depot_text(time)}: " } else { "" }
}

fn row(depot: Depot, run: Run) -> List<Text> {
  route = depot.route_of(run.trip)
  missed = route.calls.count(call => not run.makes(call)).with_noun("stop", "stops")
  mark = if run.has_long_delay(depot) { "LONG DELAY, " } else { "" }
  effect = match run.outcome {
    :usual => "as usual{clock.lateness_text(run.late)}"
    :diverted(course) if course.is_cut_short(route) => "CUT SHORT, misses {missed}"
    :diverted(_) => "{mark}misses {missed}{clock.lateness_text(run.late)}"
    :cancelled => "CANCELLED"
  }

  [clock.depot_text(run.trip.departs), route.title(), effect]
}
