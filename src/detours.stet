// Finds the best course for a route that's blocked. It knows nothing of times: src/plans.stet says
// what's in the way, and checks the answer.
//
// A course's cost is the metres that it drives off its route, plus a price for each stop that it
// misses and each turn that it adds. Driving on the route is free, so a course never gains by a
// short cut, and never drives past a stop that it could have called at.
import ./closures { Closure }
import ./courses { Course, Leg }
import ./routes { Route }
import ./streets { Height, LinkId, StreetMap }

// How many metres of detour are as bad as one missed stop.
pub type StopWorth = Int where 1 <= it <= 1_000_000

// Without a price on turns, a detour through a grid of streets would be a staircase.
const turn_metres = 40

pub data Obstacles {
  blocked: List<Size> = [],  // positions of the route that can't be driven, in rising order
  avoided: List<Size> = [],  // indexes of the closures that a detour has to keep out of
}

pub data Problem {
  map: read StreetMap,
  route: read Route,
  height: Height,
  closures: [Closure],
  obstacles: read Obstacles,
  stop_worth: StopWorth,
}

// Returns none if there's no way from the route's first stop to its last.
pub fn Problem.best_course(self) -> Course? { Search.new(self).run() }

// The search is over links and not junctions, since a banned turn depends on where the bus came
// from. A detour remembers the blocked position that it's going round, and has to rejoin beyond it.
type Place = on_route(Size) | off_route(link: LinkId, round: Size)

// A way to reach a place. `order` breaks ties, so that the same input gives the same sheets.
type Offer { cost: Int, order: Size, place: Place, from: Place? }

fn comes_first(a: Offer, b: Offer) -> Bool { (a.cost, a.order) < (b.cost, b.order) }

// Dijkstra's algorithm, over places that are numbered nowhere, since few are ever reached.
type Search {
  problem: Problem,
  closed_links: Set<LinkId>,
  open_positions: Map<LinkId, List<Size>>,
  calls_before: List<Int>,  // by position, with the total at the end
  queue: Heap<Offer> = Heap(),
  offer_count: Size = 0,
  came_from: Map<Place, Place?> = Map(),
}

fn Search.new(problem: Problem) -> Search {
  var closed_links = Set<LinkId>()
  for index in problem.obstacles.avoided { closed_links.add_all(problem.closures[index].links) }

  var open_positions = Map<LinkId, List<Size>>()
  for position, link in problem.route.links {
    if problem.obstacles.blocked.has(position) { continue }
    open_positions.get_or_insert(link, []).push(position)
  }

  calls_before = List.filled_by(
    problem.route.links.size + 1,
    position => Int(problem.route.calls.partition_point(call => call.position < position)),
  )
  Search { problem, closed_links, open_positions, calls_before }
}

fn Search.run(take self) -> Course? {
  if not @is_blocked(0) { @offer(:on_route(0), none, 0) }

  while @queue.pop(comes_first) is some(offer) {
    if @came_from.has(offer.place) { continue }
    @came_from[offer.place] = offer.from
    match offer.place {
      :on_route(position) => {
        if position == @problem.route.links.size - 1 { return @course_to(offer.place) }
        @offer_ways_on(position, offer.cost)
      }
      :off_route(link, round) => @offer_turns(offer.place, link, round, offer.cost)
    }
  }

  none
}

fn Search.is_blocked(self, position: Size) -> Bool { @problem.obstacles.blocked.has(position) }

// The price of missing the calls from one position up to, but not including, another.
fn Search.price_of_missing(self, from: Size, to: Size) -> Int {
  (@calls_before[to] - @calls_before[from]) * @problem.stop_worth
}

fn Search.offer(edit self, place: Place, from: Place?, cost: Int) {
  if @came_from.has(place) { return }
  @queue.push(Offer { cost, order: @offer_count, place, from }, comes_first)
  @offer_count += 1
}

// From its route, a bus can keep to it, or leave it to go round the next blocked position.
fn Search.offer_ways_on(edit self, position: Size, cost: Int) {
  here: Place = :on_route(position)
  if not @is_blocked(position + 1) { @offer(:on_route(position + 1), here, cost) }

  round = @problem.obstacles.blocked.first_where(blocked => blocked > position) else return
  missed = @price_of_missing(position + 1, round)
  @offer_turns(here, @problem.route.links[position], round, cost + missed)
}

// Offers each legal turn from the end of a link, both as more detour and as a way back to the
// route.
fn Search.offer_turns(edit self, here: Place, link: LinkId, round: Size, cost: Int) {
  map = @problem.map
  for exit in map.junctions[map.links[link].to].exits {
    turn = map.heading(link).turn_to(map.heading(exit))

    // A bus can't make a U-turn in the street.
    if turn is :back or not map.allows_turn(link, exit) { continue }
    if not map.links[exit].has_room_for(@problem.height) { continue }

    turned = cost + (if turn is :straight { 0 } else { turn_metres })
    for position in copy (@open_positions.get(exit) else []) {
      if position > round {
        @offer(:on_route(position), here, turned + @price_of_missing(round, position))
      }
    }

    if not @closed_links.has(exit) {
      @offer(:off_route(exit, round), here, turned + map.links[exit].metres)
    }
  }
}

fn Search.course_to(self, end: Place) -> Course {
  var legs = List<Leg>(), next: Place? = end
  while next is some(place) {
    legs.push(match place {
      :on_route(position) => Leg { link: @problem.route.links[position], position }
      :off_route(link, _) => Leg { link, position: none }
    })

    next = @came_from[place]
  }

  legs.reverse()
  Course { legs }
}
