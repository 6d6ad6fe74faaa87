// Finds the best course for a route that's blocked. The search in this file knows nothing of times:
// src/plans.stet says what's in the way, and checks the answer.
//
// A course's cost is the metres that it drives off its route, plus a price for each stop that it
// misses and each turn that it adds. Driving on the route is free, so a course never gains by a
// short cut.
part timed_search

import ./closures { Closure }
import ./courses { Course, Leg, detour_ms_per_metre }
import ./routes { Route, StopId }
import ./streets { Height, JunctionId, LinkId, StreetMap }

// How many metres of detour are as bad as one missed stop.
pub type StopWorth = Int where 1 <= it <= 1_000_000

// Without a price on turns, a detour through a grid of streets would be a staircase.
const turn_metres = 40

// A stop that's cut off the end of a trip costs this many times one that's bypassed, or a trip that
// has to lose one end would shed more of itself rather than go round another closure.
const cut_factor = 10

// A position of the route that can't be driven, and the indexes of the closures that a detour
// round it has to keep out of. Those differ along a trip, as closures begin and end. If it's only
// the junction before it that's shut, a trip may still start there.
pub data Obstacle { position: Size, is_only_way_in: Bool, avoided: List<Size> }

pub data Problem {
  map: read StreetMap,
  route: read Route,
  height: Height,
  closures_on: read Map<LinkId, List<Size>>,      // the indexes of each link's closures
  closures_at: read Map<JunctionId, List<Size>>,  // and of each junction's
  obstacles: [Obstacle],                          // in order of position
  stop_worth: StopWorth,
}

// The best course from the route's first stop to its last. If there's none, it's the best one that
// starts or ends at another stop. Returns none if that wouldn't take anyone anywhere.
pub fn Problem.best_course(self) -> Course? {
  @best_service(not_alone => {
    Search.new(self, :whole_route).run(not_alone) else Search.new(self, :any_part).run(not_alone)
  })
}

// The best course that takes someone somewhere, or none if the best is to make a single call.
//
// A course that only comes back to the stop where it began is no service. Ruling that out slows a
// search, so `search` is given just the stops that it has been found to serve alone.
fn Problem.best_service(self, search: fn([StopId]) -> Course?) -> Course? {
  var not_alone = List<StopId>()
  loop {
    course = try search(not_alone)
    if course.takes_anyone_anywhere(@route) { return course }
    [call, _, ..] = @route.calls.filter(call => course.makes(call)) else return none
    not_alone.push(call.stop)
  }
}

// The stop at this position, if it's one of those that a course mustn't serve alone.
fn Problem.only_stop_on_starting(self, position: Size, not_alone: [StopId]) -> StopId? {
  @route.calls.first_where(call => call.position == position and not_alone.has(call.stop))?.stop
}

// A bus's only stop so far, unless it calls at another on reaching this place.
fn Problem.only_stop_on_reaching(self, place: Place, so_far: StopId?) -> StopId? {
  stop = try so_far
  :on_route(position) = place else return stop
  if @route.calls.any(call => call.position == position and call.stop != stop) {
    none
  } else {
    stop
  }
}

// The price of turning from one link into the next, or none if this bus can't.
fn Problem.turn_price(self, link: LinkId, exit: LinkId) -> Int? {
  (heading, next) = (@map.heading(link), @map.heading(exit))
  if heading.doubles_back_into(next) or not @map.allows_turn(link, exit) { return none }
  if not @map.links[exit].has_room_for(@height) { return none }
  if heading.turn_to(next) is :straight { 0 } else { turn_metres }
}

fn Problem.leg_at(self, place: Place) -> Leg? {
  match place {
    :on_route(position) => Leg { link: @route.links[position], position }
    :off_route(link, _) => Leg { link, position: none }
    :finished => none
  }
}

fn Problem.is_blocked(self, position: Size) -> Bool {
  @obstacles.any(obstacle => obstacle.position == position)
}

fn Problem.may_start_at(self, position: Size) -> Bool {
  @obstacles.all(obstacle => obstacle.position != position or obstacle.is_only_way_in)
}

fn Problem.link_closures(self, link: LinkId) -> [Size] { @closures_on.get(link) else [] }

// The closures of the junction at the end of a link.
fn Problem.junction_closures(self, link: LinkId) -> [Size] {
  @closures_at.get(@map.links[link].to) else []
}

fn Obstacle.avoids_any(self, closures: [Size]) -> Bool {
  closures.any(index => @avoided.has(index))
}

pub type Extent = whole_route | any_part

// What a course pays for the stops that it leaves out.
type StopPrices {
  extent: Extent,
  stop_worth: StopWorth,
  calls_before: List<Int>,  // by position, with the total at the end
}

fn StopPrices.new(problem: Problem, extent: Extent) -> StopPrices {
  calls_before = List.filled_by(
    problem.route.links.size + 1,
    position => Int(problem.route.calls.partition_point(call => call.position < position)),
  )
  StopPrices { extent, stop_worth: problem.stop_worth, calls_before }
}

// The price of missing the calls from one position up to, but not including, another.
fn StopPrices.of_missing(self, from: Size, to: Size) -> Int {
  (@calls_before[to] - @calls_before[from]) * @stop_worth
}

// Returns none if a course may not begin there.
fn StopPrices.of_beginning(self, position: Size) -> Int? {
  if @may_begin_or_end(position, 0) { cut_factor * @of_missing(0, position) } else { none }
}

fn StopPrices.of_ending(self, position: Size) -> Int? {
  end = @calls_before.size - 1
  if @may_begin_or_end(position, end - 1) {
    cut_factor * @of_missing(position + 1, end)
  } else {
    none
  }
}

fn StopPrices.may_begin_or_end(self, position: Size, usual: Int) -> Bool {
  match @extent {
    :whole_route => position == usual
    :any_part => @calls_before[position] < @calls_before[position + 1]  // There's a stop here.
  }
}

// The search is over links and not junctions, since a banned turn depends on where the bus came
// from. A detour remembers which obstacle it's going round, and has to rejoin beyond it.
type Place = on_route(Size) | off_route(link: LinkId, round: Size) | finished

// A bus has an `only_stop` while all its calls are at one stop that it mustn't serve alone. It
// can't finish then, unless it has just started, which stands for cancelling the trip.
type State { place: Place, only_stop: StopId? }

// The cheapest way that's known to a state.
type Way { cost: Int, from: State? }

// A state to go on from. `order` breaks ties, so that the same input gives the same sheets.
type Offer { cost: Int, order: Size, state: State }

fn comes_first(a: Offer, b: Offer) -> Bool { (a.cost, a.order) < (b.cost, b.order) }

// Dijkstra's algorithm. It keeps states in a Map, since a search usually reaches few of them.
type Search {
  problem: Problem,
  prices: StopPrices,
  open_positions: Map<LinkId, List<Size>>,
  queue: Heap<Offer> = Heap(),
  offer_count: Size = 0,
  ways: Map<State, Way> = Map(),
}

fn Problem.open_positions(self) -> Map<LinkId, List<Size>> {
  var positions = Map<LinkId, List<Size>>()
  for position, link in @route.links {
    if not @is_blocked(position) { positions.get_or_insert(link, []).push(position) }
  }

  positions
}

fn Search.new(problem: Problem, extent: Extent) -> Search {
  Search {
    problem,
    prices: StopPrices.new(problem, extent),
    open_positions: problem.open_positions(),
  }
}

fn Search.run(take self, not_alone: [StopId]) -> Course? {
  end = @problem.route.links.size

  // It would take a search of the whole map to find this out.
  if @prices.extent is :whole_route and @problem.is_blocked(end - 1) { return none }

  for position in 0..end {
    if not @problem.may_start_at(position) { continue }
    cut_off = @prices.of_beginning(position) else continue
    @offer(:on_route(position), none, cut_off, @problem.only_stop_on_starting(position, not_alone))
  }

  while @queue.pop(comes_first) is some(offer) {
    (here, way) = (offer.state, @ways[offer.state])
    if way.cost < offer.cost { continue }
    match here.place {
      :on_route(position) => {
        may_finish = here.only_stop is none or way.from is none
        if may_finish and @prices.of_ending(position) is some(cut_off) {
          @offer(:finished, here, offer.cost + cut_off)
        }

        @offer_ways_on(here, position, offer.cost)
      }
      :off_route(link, round) => @offer_turns(here, link, round, offer.cost)
      :finished => return @course_to(here)
    }
  }

  none
}

fn Search.offer(edit self, place: Place, from: State?, cost: Int, first_stop: StopId? = none) {
  so_far = from?.only_stop else first_stop
  state = State { place, only_stop: @problem.only_stop_on_reaching(place, so_far) }
  edit way = @ways.get_or_insert(state, Way { cost: Int.max_value(), from })
  if way.cost <= cost { return }
  way = Way { cost, from }
  @queue.push(Offer { cost, order: @offer_count, state }, comes_first)
  @offer_count += 1
}

// From its route, a bus can keep to it, or leave it to go round the next obstacle.
fn Search.offer_ways_on(edit self, here: State, position: Size, cost: Int) {
  if position + 1 < @problem.route.links.size and not @problem.is_blocked(position + 1) {
    @offer(:on_route(position + 1), here, cost)
  }

  round = @problem.obstacles.find_where(obstacle => obstacle.position > position) else return
  missed = @prices.of_missing(position + 1, @problem.obstacles[round].position)
  @offer_turns(here, @problem.route.links[position], round, cost + missed)
}

// Offers each legal turn from the end of a link, both as more detour and as a way back to the
// route.
fn Search.offer_turns(edit self, here: State, link: LinkId, round: Size, cost: Int) {
  map = @problem.map
  obstacle = @problem.obstacles[round]
  if obstacle.avoids_any(@problem.junction_closures(link)) { return }

  for exit in map.junctions[map.links[link].to].exits {
    turned = cost + (@problem.turn_price(link, exit) else continue)
    for position in copy (@open_positions.get(exit) else []) {
      if position > obstacle.position {
        @offer(:on_route(position), here, turned + @prices.of_missing(obstacle.position, position))
      }
    }

    if not obstacle.avoids_any(@problem.link_closures(exit)) {
      @offer(:off_route(exit, round), here, turned + map.links[exit].metres)
    }
  }
}

fn Search.course_to(self, end: State) -> Course {
  var legs = List<Leg>(), next: State? = end
  while next is some(state) {
    if @problem.leg_at(state.place) is some(leg) { legs.push(leg) }
    next = @ways[state].from
  }

  legs.reverse()
  Course { legs }
}
