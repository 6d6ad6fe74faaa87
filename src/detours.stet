// Finds the best course for a route that's blocked. The search in this file knows nothing of times:
// src/plans.stet says what's in the way, and checks the answer.
//
// A course's cost is the metres that it drives off its route, plus a price for each stop that it
// misses and each turn that it adds. Driving on the route is free, so a course never gains by a
// short cut.
part timed_search

import ./courses { Course, Leg, detour_ms_per_metre }
import ./listings { ListedId, Listing }
import ./routes { Route }
import ./search_states { Place, State, TwoStopRule, best_service }
import ./streets { Height, LinkId, StreetMap }

// How many metres of detour are as bad as one missed stop.
pub type StopWorth = Int where 1 <= it <= 1_000_000

// Without a price on turns, a detour through a grid of streets would be a staircase.
const turn_metres = 40

// A stop that's cut off the end of a trip costs this many times one that's bypassed, or a trip that
// has to lose one end would shed more of itself rather than go round another closure.
const cut_factor = 10

// A position of the route that can't be driven, and the closures that a detour
// round it has to keep out of. Those differ along a trip, as closures begin and end. If it's only
// the junction before it that's shut, a trip may still start there.
pub data Obstacle { position: Size, is_only_way_in: Bool, avoided: List<ListedId> }

pub data Problem {
  map: read StreetMap,
  route: read Route,
  height: Height,
  listing: read Listing,
  obstacles: [Obstacle],  // in order of position
  stop_worth: StopWorth,
}

// The best course from the route's first stop to its last. If there's none, it's the best one that
// starts or ends at another stop. Returns none if that wouldn't take anyone anywhere.
pub fn Problem.best_course(self) -> Course? {
  best_service(@route, rule => {
    Search.new(self, :whole_route, rule).run() else Search.new(self, :any_part, rule).run()
  })
}

// The price of turning from one link into the next, or none if this bus can't.
fn Problem.turn_price(self, link: LinkId, exit: LinkId) -> Int? {
  (heading, next) = (@map.heading(link), @map.heading(exit))
  if heading.doubles_back_into(next) or not @map.allows_turn(link, exit) { return none }
  if not @map.links[exit].has_room_for(@height) { return none }
  if heading.turn_to(next) is :straight { 0 } else { turn_metres }
}

fn Problem.leg_at(self, place: Place) -> Leg? {
  match place {
    :on_route(position) => Leg { link: @route.links[position], position }
    :off_route(link, _) => Leg { link, position: none }
    :finished | :cancelled => none
  }
}

fn Problem.is_blocked(self, position: Size) -> Bool {
  @obstacles.any(obstacle => obstacle.position == position)
}

fn Problem.may_start_at(self, position: Size) -> Bool {
  @obstacles.all(obstacle => obstacle.position != position or obstacle.is_only_way_in)
}

fn Problem.link_closures(self, link: LinkId) -> [ListedId] { @listing.on_link(link) }

// The closures of the junction at the end of a link.
fn Problem.junction_closures(self, link: LinkId) -> [ListedId] {
  @listing.at_junction(@map.links[link].to)
}

fn Obstacle.avoids_any(self, closures: [ListedId]) -> Bool { closures.any(id => @avoided.has(id)) }

pub type Extent = whole_route | any_part

// What a course pays for the stops that it leaves out.
type StopPrices {
  extent: Extent,
  stop_worth: StopWorth,
  calls_before: List<Int>,  // by position, with the total at the end
}

fn StopPrices.new(problem: Problem, extent: Extent) -> StopPrices {
  calls_before = List.filled_by(
    problem.route.links.size + 1,
    position => Int(problem.route.calls.partition_point(call => call.position < position)),
  )
  StopPrices { extent, stop_worth: problem.stop_worth, calls_before }
}

// The price of missing the calls from one position up to, but not including, another.
fn StopPrices.of_missing(self, from: Size, to: Size) -> Int {
  (@calls_before[to] - @calls_before[from]) * @stop_worth
}

// Returns none if a course may not begin there.
fn StopPrices.of_beginning(self, position: Size) -> Int? {
  if @may_begin_or_end(position, 0) { cut_factor * @of_missing(0, position) } else { none }
}

fn StopPrices.of_ending(self, position: Size) -> Int? {
  end = @calls_before.size - 1
  if @may_begin_or_end(position, end - 1) {
    cut_factor * @of_missing(position + 1, end)
  } else {
    none
  }
}

fn StopPrices.may_begin_or_end(self, position: Size, usual: Int) -> Bool {
  match @extent {
    :whole_route => position == usual
    :any_part => @calls_before[position] < @calls_before[position + 1]  // There's a stop here.
  }
}

// The cheapest way that's known to a state.
type Way { cost: Int, from: State? }

// A state to go on from. `order` breaks ties, so that the same input gives the same sheets.
type Offer { cost: Int, order: Size, state: State }

fn comes_first(a: Offer, b: Offer) -> Bool { (a.cost, a.order) < (b.cost, b.order) }

// Dijkstra's algorithm. It keeps states in a Map, since a search usually reaches few of them.
type Search {
  problem: Problem,
  prices: StopPrices,
  rule: TwoStopRule,
  open_positions: Map<LinkId, List<Size>>,
  queue: Heap<Offer> = Heap(),
  offer_count: Size = 0,
  ways: Map<State, Way> = Map(),
}

fn Problem.open_positions(self) -> Map<LinkId, List<Size>> {
  var positions = Map<LinkId, List<Size>>()
  for position, link in @route.links {
    if not @is_blocked(position) { positions.get_or_insert(link, []).push(position) }
  }

  positions
}

fn Search.new(problem: Problem, extent: Extent, rule: TwoStopRule) -> Search {
  Search {
    problem,
    prices: StopPrices.new(problem, extent),
    rule,
    open_positions: problem.open_positions(),
  }
}

fn Search.run(take self) -> Course? {
  end = @problem.route.links.size

  // It would take a search of the whole map to find this out.
  if @prices.extent is :whole_route and @problem.is_blocked(end - 1) { return none }

  for position in 0..end {
    if not @problem.may_start_at(position) { continue }
    cut_off = @prices.of_beginning(position) else continue
    @offer(@rule.start_at(position), none, cut_off)
  }

  while @queue.pop(comes_first) is some(offer) {
    (here, way) = (offer.state, @ways[offer.state])
    if way.cost < offer.cost { continue }
    match here.place {
      :on_route(position) => {
        if @prices.of_ending(position) is some(cut_off)
            and @rule.end_from(here, has_just_started: way.from is none) is some(ending) {
          @offer(ending, here, offer.cost + cut_off)
        }

        @offer_ways_on(here, position, offer.cost)
      }
      :off_route(link, round) => @offer_turns(here, link, round, offer.cost)
      :finished => return @course_to(here)
      :cancelled => return none
    }
  }

  none
}

fn Search.offer(edit self, state: State, from: State?, cost: Int) {
  edit way = @ways.get_or_insert(state, Way { cost: Int.max_value(), from })
  if way.cost <= cost { return }
  way = Way { cost, from }
  @queue.push(Offer { cost, order: @offer_count, state }, comes_first)
  @offer_count += 1
}

fn Search.offer_move(edit self, place: Place, from: State, cost: Int) {
  @offer(@rule.go_to(place, from), from, cost)
}

// From its route, a bus can keep to it, or leave it to go round the next obstacle.
fn Search.offer_ways_on(edit self, here: State, position: Size, cost: Int) {
  if position + 1 < @problem.route.links.size and not @problem.is_blocked(position + 1) {
    @offer_move(:on_route(position + 1), here, cost)
  }

  round = @problem.obstacles.find_where(obstacle => obstacle.position > position) else return
  missed = @prices.of_missing(position + 1, @problem.obstacles[round].position)
  @offer_turns(here, @problem.route.links[position], round, cost + missed)
}

// Offers each legal turn from the end of a link, both as more detour and as a way back to the
// route.
fn Search.offer_turns(edit self, here: State, link: LinkId, round: Size, cost: Int) {
  map = @problem.map
  obstacle = @problem.obstacles[round]
  if obstacle.avoids_any(@problem.junction_closures(link)) { return }

  for exit in map.junctions[map.links[link].to].exits {
    turned = cost + (@problem.turn_price(link, exit) else continue)
    for position in copy (@open_positions.get(exit) else []) {
      if position > obstacle.position {
        missed = @prices.of_missing(obstacle.position, position)
        @offer_move(:on_route(position), here, turned + missed)
      }
    }

    if not obstacle.avoids_any(@problem.link_closures(exit)) {
      @offer_move(:off_route(exit, round), here, turned + map.links[exit].metres)
    }
  }
}

fn Search.course_to(self, end: State) -> Course {
  var legs = List<Leg>(), next: State? = end
  while next is some(state) {
    if @problem.leg_at(state.place) is some(leg) { legs.push(leg) }
    next = @ways[state].from
  }

  legs.reverse()
  Course { legs }
}
