// The dispatcher's page: what each closure does, and which trips change.
import ./alerts { Alert }
import ./changes { Changes }
import ./clock
import ./closures { Closure }
import ./depots { Depot }
import ./pages { Dateline, Page }
import ./plans { DutyPlan, TripPlan, long_delay_minutes }

pub fn page(
  depot: Depot,
  closures: [Closure],
  day: [DutyPlan],
  alerts: [Alert],
  dateline: Dateline,
) -> Page {
  var page = Page.new("DIVERSIONS: DISPATCHER'S SUMMARY", dateline.depot_text())
  changed = day.sum(duty => duty.trips.count(plan => plan.outcome is not :usual))
  page.add("Trips changed: {changed} of {day.sum(duty => duty.trips.size)}")
  page.add("Duties with a sheet: {day.count(duty => duty.is_affected())} of {day.size}")
  add_actions(edit page, depot, day, alerts)
  add_closures(edit page, closures, day)
  for duty in day {
    add_duty(edit page, depot, duty, duty.trips.filter(plan => plan.outcome is not :usual))
  }

  page
}

// The page for just what the latest update changed. `previous` is the time of the update before.
pub fn changes_page(
  depot: Depot,
  closures: [Closure],
  day: [DutyPlan],
  changes: Changes,
  alerts: [Alert],
  previous: Int?,
  dateline: Dateline,
) -> Page {
  since = previous.map(time => clock.depot_text(time)) else "THE FIRST PRINTOUT"
  var page = Page.new("DIVERSIONS: CHANGES SINCE {since}", dateline.depot_text())
  changed = changes.duties.sum(duty => duty.trips.size)
  page.add("Trips changed: {changed} of {day.sum(duty => duty.trips.size)}")
  page.add("Duties with a new sheet: {changes.sheets.printed.size} of {day.size}")
  add_actions(edit page, depot, changes.duties, alerts)
  add_closures(edit page, closures, day)
  for duty in changes.duties { add_duty(edit page, depot, duty, duty.trips) }

  withdrawn = changes.sheets.withdrawn.map(duty => "Sheet for duty {duty.name}")
    + changes.notices.withdrawn.map(stop => "Notice at {depot.stop_and_street(stop)}")
  if not withdrawn.is_empty() { page.add_heading("Withdraw") }
  for name in withdrawn { page.add(name, lead: "  - ") }
  page
}

// Whether a summary of these plans and alerts has an ACTION NEEDED paragraph.
pub fn needs_action(depot: Depot, day: [DutyPlan], alerts: [Alert]) -> Bool {
  not alerts.is_empty() or count_stranded(depot, day) > 0 or count_long_delays(depot, day) > 0
}

fn count_stranded(depot: Depot, day: [DutyPlan]) -> Int {
  day.sum(duty => duty.trips.count(plan => plan.is_stranded(depot)))
}

fn count_long_delays(depot: Depot, day: [DutyPlan]) -> Int {
  day.sum(duty => duty.trips.count(plan => plan.has_long_delay(depot)))
}

fn add_actions(edit page: Page, depot: Depot, day: [DutyPlan], alerts: [Alert]) {
  for alert in alerts {
    page.add_gap()
    page.add(alert_text(depot, alert), lead: "ACTION NEEDED: ")
  }

  stranded = count_stranded(depot, day)
  if stranded > 0 {
    page.add_gap()
    page.add(
      "No way round for {stranded.with_noun("trip", "trips")}, marked CUT SHORT or CANCELLED below. "
        + "The drivers are told to call control.",
      lead: "ACTION NEEDED: ",
    )
  }

  delayed = count_long_delays(depot, day)
  if delayed > 0 {
    page.add_gap()
    page.add(
      "{delayed.with_noun("trip", "trips")} may run over {long_delay_minutes} min late, "
        + "marked LONG DELAY below.",
      lead: "ACTION NEEDED: ",
    )
  }
}

fn add_closures(edit page: Page, closures: [Closure], day: [DutyPlan]) {
  page.add_heading("Closures")
  if closures.is_empty() { page.add("None.", lead: "  ") }
  for closure in closures {
    count = day.sum(duty => duty.trips.count(plan => plan.causes.has(closure.row)))
    page.add(
      "{history(closure)}{closure.text()}: in the way of {count.with_noun("trip", "trips")}",
      lead: "  - ",
    )
  }
}

fn add_duty(edit page: Page, depot: Depot, duty: DutyPlan, plans: [TripPlan]) {
  if plans.is_empty() { return }
  page.add_heading("Duty {duty.name}: {duty.driver}")
  page.add_table(plans.map(plan => row(depot, plan)))
}

fn alert_text(depot: Depot, alert: Alert) -> Text {
  (trip, stop) = (alert.trip, depot.network.stops[alert.after.stop])
  "Call {alert.driver}, duty {alert.duty}, "
    + "on the {clock.depot_text(trip.departs)} {depot.route_of(trip).title()}. "
    + "After {stop.title()}, due {clock.depot_text(trip.departs + alert.after.due)}, "
    + "it may meet {alert.closure.text()}."
}

fn history(closure: Closure) -> Text {
  if closure.removed is some(time) { return "Removed at {clock.depot_text(time)}: " }
  if closure.added is some(time) { "Added at {clock.depot_text(time)}: " } else { "" }
}

fn row(depot: Depot, plan: TripPlan) -> List<Text> {
  route = depot.route_of(plan.trip)
  missed = route.calls.count(call => not plan.makes(call)).with_noun("stop", "stops")
  mark = if plan.has_long_delay(depot) { "LONG DELAY, " } else { "" }
  effect = match plan.outcome {
    :usual => "as usual{clock.lateness_text(plan.late)}"
    :diverted(course) if course.is_cut_short(route) => "CUT SHORT, misses {missed}"
    :diverted(_) => "{mark}misses {missed}{clock.lateness_text(plan.late)}"
    :cancelled => "CANCELLED"
  }

  [clock.depot_text(plan.trip.departs), route.title(), effect]
}
