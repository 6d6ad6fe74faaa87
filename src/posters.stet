// The printed notice for each stop that's missed.
import ./clock
import ./depots { Depot }
import ./due_times
import ./notices { Instead, Miss }
import ./pages { Dateline, Page }
import ./plans { TripPlan }
import ./routes { StopId }

// When each route's buses are due at one stop, whether they call or not.
type Timetable = Map<Text, List<Int>>

// The pages come in the order of the depot's list of stops.
pub fn all_pages(depot: Depot, plans: [TripPlan], dateline: Dateline) -> Map<StopId, Page> {
  missed = notices.by_stop(depot.network, plans)
  var untouched = Set<StopId>()  // the stops at which buses are due, and all of them call
  var timetables = Map<StopId, Timetable>()  // for the rest
  for plan in plans {
    route = depot.route_of(plan.trip)
    title = route.title()
    for call in route.calls {
      if missed.has(call.stop) {
        edit timetable = timetables.get_or_insert(call.stop, Map())
        timetable.get_or_insert(title, []).push(plan.trip.departs + call.due)
      } else {
        untouched.add(call.stop)
      }
    }
  }

  Map.of(
    missed.keys().sorted(),
    stop => (stop, page(depot, stop, missed[stop], timetables[stop], untouched, dateline)),
  )
}

fn page(
  depot: Depot,
  stop: StopId,
  misses: [Miss],
  timetable: Timetable,
  untouched: Set<StopId>,
  dateline: Dateline,
) -> Page {
  var page = Page.new("BUS STOP NOTICE: {depot.stop_and_street(stop)}", dateline.public_text())
  page.add("Because of road closures, these buses will not call at this stop.")

  in_order = misses.sorted_by(miss => miss.due)
  for route, of_route in in_order.group_by(miss => miss.route) {
    page.add_heading("Route {route}")

    // A route's buses can take different detours, and so need different advice.
    for _, alike in of_route.group_by(miss => (miss.is_cancelled, miss.instead)) {
      page.add(due_times.text(alike.map(miss => miss.due), timetable[route]), lead: "Due at:  ")
      page.add(advice(depot, stop, alike[0], untouched), lead: "         ")
    }
  }

  page.add_gap()
  page.add("Any other bus that's due here will call.")
  page
}

fn advice(depot: Depot, stop: StopId, miss: Miss, untouched: Set<StopId>) -> Text {
  if miss.instead is some(served) {
    return "Please use {way_to(depot, stop, served.stop)}.{warning(served)}"
  }

  reason = if miss.is_cancelled { "Cancelled." } else { "This bus calls at no other stop." }
  here = depot.network.stops[stop].point
  nearest = untouched.keys()
      .min_by(other => here.squared_metres_to(depot.network.stops[other].point))
    else return reason
  "{reason} The nearest stop with all its usual buses is {way_to(depot, stop, nearest)}."
}

fn warning(served: Instead) -> Text {
  if served.is_last_call { return " The bus ends its trip there." }
  if served.leaves_earlier == 0 { return "" }
  " The bus leaves there {served.leaves_earlier / clock.minute} min earlier."
}

fn way_to(depot: Depot, from: StopId, to: StopId) -> Text {
  (start, end) = (depot.network.stops[from].point, depot.network.stops[to].point)

  // The two sides of a street have the same place on the map.
  tens = (start.metres_to(end) + 5) / 10
  if tens == 0 { return "{depot.stop_and_street(to)}, close by" }
  distance = "about {(tens * 10).with_commas()} m {start.heading_to(end).compass_point()}"
  "{depot.stop_and_street(to)}, {distance} of here"
}
