// The stops, and the routes that call at them, with the time that a bus takes to reach each street.
import csv
import ./clock
import ./geometry { Point }
import ./streets { LinkId, StreetMap }
import ./tables { Mistake, Name }

pub type StopId = index of Network.stops
pub type RouteId = index of Network.routes

// A stop serves one side of the street. It stands `metres` from the start of its link.
pub data Stop { code: Text, name: Text, link: LinkId, metres: Size, point: Point }

// A position is an index into a route's links. A link won't do in its place, since a route may
// drive the same one twice. `due` is in seconds after the trip departs.
pub data Call { stop: StopId, position: Size, due: Int }

// One direction of one version of a route. Its first and last calls are on its first and last link.
pub data Route {
  number: Text,
  towards: Text,
  links: List<LinkId>,
  calls: List<Call>,
  // A bus is on the link at position p from `times[p]` to `times[p + 1]` seconds after it departs.
  times: List<Int>,
}

pub type Network {
  pub readonly stops: List<Stop> = [],
  pub readonly routes: List<Route> = [],
  stop_ids: Map<Text, StopId> = Map(),
  route_ids: Map<Text, RouteId> = Map(),
}

pub fn Stop.title(self) -> Text { "{@name} ({@code})" }

pub fn Route.title(self) -> Text { "{@number} to {@towards}" }

pub fn Route.running_time(self) -> Int { @times[@links.size] }

// Whether anyone would ride between these calls. A route with one stop is a round trip.
pub fn Route.is_a_ride(self, from: Call, to: Call) -> Bool {
  from.stop != to.stop or @calls.all(call => call.stop == to.stop)
}

pub fn Network.route_named(self, id: Str) -> RouteId {
  @route_ids.get(id) else fail Mistake { message: "no route has the id {id}" }
}

data StopRow { stop: Name, name: Name, from: Name, to: Name, metres: Int }
data RouteRow { id: Name, route: Name, towards: Name, path: Text }

StopRow is csv.Csv
RouteRow is csv.Csv

// Reads the stops and the routes from the texts of their files.
pub fn load(map: StreetMap, stops: Str, routes: Str) -> Network {
  var network = Network {}
  tables.each_row<StopRow>("stops.csv", stops, row => network.add_stop(map, row))
  tables.each_row<RouteRow>("routes.csv", routes, row => network.add_route(map, row))
  network
}

fn Network.add_stop(edit self, map: StreetMap, row: StopRow) {
  code = row.stop
  if code.has(' ') { fail Mistake { message: "a stop's code can't have a space" } }
  if @stop_ids.has(code) { fail Mistake { message: "stop {code} is listed twice" } }

  id = map.link_between(row.from, row.to)
  link = map.links[id]
  if not 0 < row.metres < link.metres {
    fail Mistake {
      message: "the stop has to be between {row.from} and {row.to}, which are {link.metres} m apart",
    }
  }

  point = map.junctions[link.from].point.towards(map.junctions[link.to].point, row.metres)
  @stops.push(Stop { code, name: row.name, link: id, metres: row.metres, point })
  @stop_ids[code] = StopId.at(@stops, @stops.size - 1)
}

// A path names each junction in order, with each stop between its two, as in `A 101@0 B C 102@3 D`.
fn Network.add_route(edit self, map: StreetMap, row: RouteRow) {
  if @route_ids.has(row.id) { fail Mistake { message: "the id {row.id} is used twice" } }

  var junctions = List<Str>(), calls = List<Call>()
  for word in row.path.words() {
    if word.cut_last('@') is (code, some(minutes)) {
      if junctions.is_empty() {
        fail Mistake { message: "a path has to begin with a junction" }
      }

      calls.push(@read_call(code, minutes, junctions.size - 1))
    } else {
      junctions.push(word)
    }
  }

  links = read_links(map, junctions)
  @check_calls(links, calls)
  times = @link_times(map, links, calls)
  @routes.push(Route { number: row.route, towards: row.towards, links, calls, times })
  @route_ids[row.id] = RouteId.at(@routes, @routes.size - 1)
}

fn Network.read_call(self, code: Str, minutes: Str, position: Size) -> Call {
  stop = @stop_ids.get(code) else fail Mistake { message: "there's no stop {code}" }
  if minutes.parse_digits(10) is some(count) and count < 24 * 60 {
    return Call { stop, position, due: Int(count) * clock.minute }
  }

  fail Mistake { message: "stop {code} needs its minutes into the trip, under a day, after the @" }
}

fn read_links(map: StreetMap, junctions: [Str]) -> List<LinkId> {
  // A trip that no closure touches keeps its usual route, so that has to obey the map too.
  claim if succeeds {
    every at in 1..result.size { map.allows_turn(result[at - 1], result[at]) }
  }

  var links = List<LinkId>()
  for at in 1..junctions.size {
    link = map.link_between(junctions[at - 1], junctions[at])
    if links.last() is some(previous) and not map.allows_turn(previous, link) {
      fail Mistake { message: "the turn {junctions[at - 2..at + 1].join(" ")} is banned" }
    }

    links.push(link)
  }

  links
}

fn Network.check_calls(self, links: [LinkId], calls: [Call]) {
  if calls.size < 2 { fail Mistake { message: "a route needs at least two stops" } }

  for at, call in calls {
    stop = @stops[call.stop]
    if links.get(call.position) != stop.link {
      fail Mistake { message: "stop {stop.code} isn't between the junctions on either side of it" }
    }

    if at == 0 { continue }
    previous = calls[at - 1]
    is_further = previous.position < call.position or @stops[previous.stop].metres < stop.metres
    if not is_further or call.due < previous.due {
      fail Mistake { message: "stop {stop.code} doesn't come after {@stops[previous.stop].code}" }
    }
  }

  if calls[0].due != 0 {
    fail Mistake { message: "the first stop has to be at minute 0" }
  }

  if calls[0].position != 0 or calls[calls.size - 1].position != links.size - 1 {
    fail Mistake {
      message: "a path has one junction before its first stop, and one after its last",
    }
  }
}

// Times each junction of a route, for a bus that keeps an even speed from one stop to the next.
fn Network.link_times(self, map: StreetMap, links: [LinkId], calls: [Call]) -> List<Int> {
  var starts: List<Int> = [0]  // how many metres along the route each link starts
  for position, link in links { starts.push(starts[position] + map.links[link].metres) }

  var times: List<Int> = [0]
  for at in 1..calls.size {
    (from, to) = (calls[at - 1], calls[at])
    from_metres = starts[from.position] + @stops[from.stop].metres
    to_metres = starts[to.position] + @stops[to.stop].metres
    for position in from.position + 1..=to.position {
      driven = starts[position] - from_metres
      times.push(from.due + (to.due - from.due) * driven / (to_metres - from_metres))
    }
  }

  times.push(calls[calls.size - 1].due)
  times
}
