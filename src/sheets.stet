// A driver's sheet: the day's trips, and then the directions for each different diversion.
import ./clock
import ./closures { Closure }
import ./courses { Course }
import ./depots { Bus, Depot }
import ./directions { Directions }
import ./pages { Dateline, Page }
import ./plans { DutyPlan, TripPlan }
import ./routes { Call, Route, RouteId }

// Trips that have all of this in common share one set of directions.
data Diversion { route: RouteId, bus: Bus, course: Course, parts: List<Directions> }

pub fn page(depot: Depot, closures: [Closure], duty: DutyPlan, dateline: Dateline) -> Page {
  var diversions = List<(Diversion, List<TripPlan>)>(), rows = List<List<Text>>()
  for plan in duty.trips {
    status = match plan.outcome {
      :usual => "as usual{clock.lateness_text(plan.late)}"
      :cancelled => "CANCELLED: call control"
      :diverted(course) => {
        index = add_trip(edit diversions, diversion_of(depot, plan, course), plan)
        "DIVERSION {index + 1}{clock.lateness_text(plan.late)}"
      }
    }

    rows.push([clock.depot_text(plan.trip.departs), depot.route_of(plan.trip).title(), status])
  }

  var page = Page.new("DIVERSION SHEET: DUTY {duty.name}, {duty.driver}", dateline.depot_text())
  page.add_table(rows)
  page.add_gap()
  page.add("Never run early: that could take you into a street before it reopens.")

  for index, (diversion, plans) in diversions {
    page.add_heading("DIVERSION {index + 1}: route {depot.network.routes[diversion.route].title()}")
    add_facts(edit page, depot, closures, diversion, plans)
    add_steps(edit page, depot, diversion)
  }

  page
}

fn diversion_of(depot: Depot, plan: TripPlan, course: Course) -> Diversion {
  parts = plan.gaps.map(gap => directions.for_gap(depot.map, depot.network, course, gap))
  Diversion { route: plan.trip.route, bus: plan.trip.bus, course, parts }
}

// Lists a trip under its diversion, and returns that diversion's index.
fn add_trip(
  edit listed: List<(Diversion, List<TripPlan>)>,
  diversion: Diversion,
  plan: TripPlan,
) -> Int {
  index = listed.find_where(entry => entry.0 == diversion) else listed.size
  if index == listed.size { listed.push((diversion, [])) }
  listed[index].1.push(plan)
  index
}

fn add_facts(
  edit page: Page,
  depot: Depot,
  closures: [Closure],
  diversion: Diversion,
  plans: [TripPlan],
) {
  page.add(plans.map(plan => clock.depot_text(plan.trip.departs)).join(", "), lead: "Trips:   ")
  for closure in closures {
    if plans.any(plan => plan.causes.has(closure.row)) {
      page.add(closure.text(), lead: "Closed:  ")
    }
  }

  // Buses get swapped during the day, and the driver is the last one who can notice.
  page.add("{diversion.bus.kind}, {diversion.bus.height} m high", lead: "Bus:     ")
  limits = diversion.course.legs.filter_map(leg => {
    link = depot.map.links[leg.link]
    link.height_limit.map(limit => (limit, link.street))
  })

  if limits.min() is some((limit, street)) {
    page.add("{street} has a {limit} m limit. In a taller bus, call control.", lead: "Height:  ")
  }

  route = depot.network.routes[diversion.route]
  missed = route.calls.filter(call => not diversion.course.makes(call))
  names = if missed.is_empty() {
    "no stops"
  } else {
    missed.map(call => stop_text(depot, route, call)).join(", ")
  }

  page.add(names, lead: "Misses:  ")
}

fn add_steps(edit page: Page, depot: Depot, diversion: Diversion) {
  route = depot.network.routes[diversion.route]
  made = route.calls.filter(call => diversion.course.makes(call))
  (first, last) = (made[0], made[made.size - 1])
  if route.calls.first() != first {
    page.add_gap()
    page.add(
      "START at {stop_and_street_text(depot, route, first)}. Call control for the way there.",
      lead: "  ",
    )
  }

  for part in diversion.parts {
    page.add_gap()
    for index, step in steps(depot, route, part) {
      page.add(step, lead: "{index + 1}. ".pad_start(6))
    }
  }

  if route.calls.last() != last {
    page.add_gap()
    page.add(
      "END at {stop_and_street_text(depot, route, last)}. Call control before you go on.",
      lead: "  ",
    )
  }
}

fn steps(depot: Depot, route: Route, part: Directions) -> List<Text> {
  var steps: List<Text> = ["Call at {stop_and_street_text(depot, route, part.from)}."]
  for instruction in part.instructions { steps.push(instruction.text()) }
  steps.push(
    "After {part.last_metres.with_commas()} m, call at {stop_text(depot, route, part.to)}. "
      + "You're back on your route."
  )
  steps
}

fn stop_text(depot: Depot, route: Route, call: Call) -> Text {
  depot.network.stops[call.stop].title() + which_visit(route, call)
}

fn stop_and_street_text(depot: Depot, route: Route, call: Call) -> Text {
  depot.stop_and_street(call.stop) + which_visit(route, call)
}

// On a route that calls at a stop more than once, its name doesn't say when to turn off.
fn which_visit(route: Route, call: Call) -> Text {
  visits = route.calls.filter(other => other.stop == call.stop)
  if visits.size == 1 { return "" }
  " [visit {visits.count(other => other.position <= call.position)} of {visits.size}]"
}
