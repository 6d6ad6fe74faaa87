// The quick search for the best course, which knows nothing of times. Its caller says what's in the
// way, and checks the answer.
part of detours

// A position of the route that can't be driven, and the closures that a detour round it has to keep
// out of. Those differ along a trip, as closures begin and end. If it's only the junction before it
// that's shut, a trip may still start there.
pub data Obstacle { position: Size, is_only_way_in: Bool, avoided: List<ListedId> }

fn Obstacle.avoids_any(self, closures: [ListedId]) -> Bool { closures.any(id => @avoided.has(id)) }

// The best course from the route's first stop to its last. If there's none, it's the best one that
// starts or ends at another stop. Returns none if that wouldn't take anyone anywhere.
pub fn Problem.best_course(self, obstacles: [Obstacle]) -> Course? {
  require obstacles.map(obstacle => obstacle.position).is_sorted()

  best_service(@route, rule => {
    ObstacleSearch.new(self, obstacles, :whole_route, rule).run()
      else ObstacleSearch.new(self, obstacles, :any_part, rule).run()
  })
}

fn is_blocked(obstacles: [Obstacle], position: Size) -> Bool {
  obstacles.any(obstacle => obstacle.position == position)
}

fn may_start_at(obstacles: [Obstacle], position: Size) -> Bool {
  obstacles.all(obstacle => obstacle.position != position or obstacle.is_only_way_in)
}

// The first obstacle at this position or beyond it.
fn first_from(obstacles: [Obstacle], position: Size) -> read Obstacle? {
  obstacles.get(obstacles.partition_point(obstacle => obstacle.position < position))
}

// The cheapest way that's known to a state.
type Way { cost: Int, from: State? }

// A state to go on from. `order` breaks ties, so that the same input gives the same sheets.
type Offer { cost: Int, order: Size, state: State }

fn comes_first(a: Offer, b: Offer) -> Bool { (a.cost, a.order) < (b.cost, b.order) }

// Dijkstra's algorithm. It keeps states in a Map, since a search usually reaches few of them.
type ObstacleSearch {
  problem: Problem,
  obstacles: [Obstacle],
  prices: StopPrices,
  rule: TwoStopRule,
  open_positions: Map<LinkId, List<Size>>,
  queue: Heap<Offer> = Heap(),
  offer_count: Size = 0,
  ways: Map<State, Way> = Map(),
}

fn ObstacleSearch.new(
  problem: Problem,
  obstacles: [Obstacle],
  extent: Extent,
  rule: TwoStopRule,
) -> ObstacleSearch {
  ObstacleSearch {
    problem,
    obstacles,
    prices: StopPrices.new(problem, extent),
    rule,
    open_positions: problem.positions_by_link(position => not is_blocked(obstacles, position)),
  }
}

fn ObstacleSearch.run(take self) -> Course? {
  end = @problem.route.links.size

  // It would take a search of the whole map to find this out.
  if @prices.extent is :whole_route and is_blocked(@obstacles, end - 1) { return none }

  for position in 0..end {
    if not may_start_at(@obstacles, position) { continue }
    cut_off = @prices.of_beginning(position) else continue
    @offer(@rule.start_at(position), none, cut_off)
  }

  while @queue.pop(comes_first) is some(offer) {
    (here, way) = (offer.state, @ways[offer.state])
    if way.cost < offer.cost { continue }
    match here.place {
      :on_route(position) => {
        if @prices.of_ending(position) is some(cut_off)
            and @rule.end_from(here, has_just_started: way.from is none) is some(ending) {
          @offer(ending, here, offer.cost + cut_off)
        }

        @offer_ways_on(here, position, offer.cost)
      }
      :off_route(link, blocked_at) => @offer_turns(here, link, blocked_at, offer.cost)
      :finished => return @course_to(here)
      :cancelled => return none
    }
  }

  none
}

fn ObstacleSearch.offer(edit self, state: State, from: State?, cost: Int) {
  edit way = @ways.get_or_insert(state, Way { cost: Int.max_value(), from })
  if way.cost <= cost { return }
  way = Way { cost, from }
  @queue.push(Offer { cost, order: @offer_count, state }, comes_first)
  @offer_count += 1
}

fn ObstacleSearch.offer_move(edit self, place: Place, from: State, cost: Int) {
  @offer(@rule.go_to(place, from), from, cost)
}

// From its route, a bus can keep to it, or leave it to go round the next obstacle.
fn ObstacleSearch.offer_ways_on(edit self, here: State, position: Size, cost: Int) {
  if position + 1 < @problem.route.links.size and not is_blocked(@obstacles, position + 1) {
    @offer_move(:on_route(position + 1), here, cost)
  }

  blocked_at = first_from(@obstacles, position + 1)?.position else return
  missed = @prices.of_missing(position + 1, blocked_at)
  @offer_turns(here, @problem.route.links[position], blocked_at, cost + missed)
}

// Offers each legal turn from the end of a link, both as more detour and as a way back to the
// route.
fn ObstacleSearch.offer_turns(edit self, here: State, link: LinkId, blocked_at: Size, cost: Int) {
  map = @problem.map
  obstacle = first_from(@obstacles, blocked_at) else panic("a detour goes round an obstacle")
  if obstacle.avoids_any(@problem.junction_closures(link)) { return }

  for exit in map.junctions[map.links[link].to].exits {
    turned = cost + (@problem.turn_price(link, exit) else continue)
    for position in copy (@open_positions.get(exit) else []) {
      if position > blocked_at {
        missed = @prices.of_missing(blocked_at, position)
        @offer_move(:on_route(position), here, turned + missed)
      }
    }

    if not obstacle.avoids_any(@problem.link_closures(exit)) {
      @offer_move(:off_route(exit, blocked_at), here, turned + map.links[exit].metres)
    }
  }
}

fn ObstacleSearch.course_to(self, end: State) -> Course {
  var legs = List<Leg>(), next: State? = end
  while next is some(state) {
    if @problem.leg_at(state.place) is some(leg) { legs.push(leg) }
    next = @ways[state].from
  }

  legs.reverse()
  Course { legs }
}
