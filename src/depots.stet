// All that the depot knows before the morning's closures: its map, routes, buses and duties.
import csv
import ./clock
import ./courses { Course, Journey }
import ./routes { Network, Route, RouteId, StopId }
import ./streets { Height, StreetMap }
import ./tables { InputError, Mistake, Name }

// A kind of bus.
pub data Bus { kind: Text, height: Height }
pub data Trip { route: RouteId, bus: Bus, departs: Int }

// One driver's day, with its trips in order of time.
pub data Duty { name: Text, driver: Text, trips: List<Trip> }

pub data Depot { map: StreetMap, network: Network, duties: List<Duty> }

pub fn Depot.route_of(self, trip: Trip) -> read Route { @network.routes[trip.route] }

// When a trip that starts this late is where, if it takes this course.
pub fn Depot.journey_of(self, trip: Trip, course: Course, late: Int) -> Journey {
  course.journey(@map, @route_of(trip), trip.departs, late)
}

pub fn Depot.stop_and_street(self, id: StopId) -> Text {
  stop = @network.stops[id]
  "{stop.title()} in {@map.links[stop.link].street}"
}

// The text of each file in a depot's folder.
pub data Files {
  junctions: Text,
  streets: Text,
  banned_turns: Text,
  stops: Text,
  routes: Text,
  buses: Text,
  trips: Text,
}

data BusRow { bus: Name, height: Height }
data TripRow { duty: Name, driver: Name, bus: Name, route_id: Name, departs: Text }

BusRow is csv.Csv
TripRow is csv.Csv

pub fn load(files: Files) -> Depot {
  map = streets.load(files.junctions, files.streets, files.banned_turns)
  network = routes.load(map, files.stops, files.routes)
  duties = read_duties(map, network, read_buses(files.buses), files.trips)
  Depot { map, network, duties }
}

fn read_buses(text: Str) -> Map<Text, Bus> {
  var buses = Map<Text, Bus>()
  tables.each_row<BusRow>("buses.csv", text, row => {
    if buses.has(row.bus) { fail Mistake { message: "{row.bus} is listed twice" } }
    buses[row.bus] = Bus { kind: row.bus, height: row.height }
  })

  buses
}

fn read_duties(map: StreetMap, network: Network, buses: Map<Text, Bus>, text: Str) -> List<Duty> {
  var duties = Map<Text, Duty>()
  tables.each_row<TripRow>("trips.csv", text, row => {
    trip = Trip {
      route: network.route_named(row.route_id),
      bus: buses.get(row.bus) else fail Mistake { message: "there's no kind of bus {row.bus}" },
      departs: tables.read_time("departs", row.departs),
    }

    check_headroom(map, network.routes[trip.route], trip.bus)

    edit duty =
      duties.get_or_insert(row.duty, Duty { name: row.duty, driver: row.driver, trips: [] })
    if duty.driver != row.driver {
      fail Mistake { message: "duty {duty.name} is already driven by {duty.driver}" }
    }

    duty.add_trip(network, trip)
  })

  duties.values()
}

// A trip that no closure touches keeps its usual route, so that has to be safe for its bus too.
fn check_headroom(map: StreetMap, route: Route, bus: Bus) {
  claim succeeds == every id in route.links {
    not (map.links.get(Int(id))?.height_limit is some(limit) and limit < bus.height)
  }

  for id in route.links {
    link = map.links[id]
    if not link.has_room_for(bus.height) {
      fail Mistake {
        message: "a {bus.kind} is too tall for {link.street}, on route {route.title()}",
      }
    }
  }
}

fn Duty.add_trip(edit self, network: Network, trip: Trip) {
  at = @trips.partition_point(other => other.departs <= trip.departs)
  @trips.insert(at, trip)
  for later in max(at, 1)..min(at + 2, @trips.size) {
    (first, second) = (@trips[later - 1], @trips[later])
    if first.departs + network.routes[first.route].running_time() > second.departs {
      times = "{clock.depot_text(first.departs)} and {clock.depot_text(second.departs)}"
      fail Mistake { message: "duty {@name}'s trips at {times} overlap" }
    }
  }
}
