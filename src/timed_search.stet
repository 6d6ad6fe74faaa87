// A slower search for the best course, which follows the clock. It finds the ways that get through
// only because they're quick, or because they start after a street has reopened.
//
// It has to time a course just as Course.journey does.
part of detours

// When a trip is due to leave, and how late it may be by then.
pub data Schedule { departs: Int, late: Int }

// A course that cuts the fewest stops off the ends of the route, however far it has to go and
// however many it passes by. This is much quicker to find than the best course.
pub fn Problem.longest_timed_course(self, schedule: Schedule) -> Course? {
  @best_timed_service(schedule, :any_part, :longest)
}

// The best course of this extent. It finds its own obstacles, which depend on how late the bus is.
// A search that grows large may miss the best, and even a way that has very little time to spare.
pub fn Problem.best_timed_course(self, schedule: Schedule, extent: Extent) -> Course? {
  @best_timed_service(schedule, extent, :cheapest)
}

// The very best course from end to end, or none if that would take long to find.
pub fn Problem.best_course_nearby(self, schedule: Schedule) -> Course? {
  @best_timed_service(schedule, :whole_route, :cheapest_nearby)
}

fn Problem.best_timed_service(self, schedule: Schedule, extent: Extent, aim: Aim) -> Course? {
  best_service(@route, rule => TimedSearch.new(self, schedule, extent, aim, rule).run())
}

type Aim = longest | cheapest | cheapest_nearby

// A search of the streets near a route takes a few thousand steps.
const nearby_steps = 50_000

// What a bus's way so far means for the closures that it will meet.
type Timing {
  late: Int,      // in seconds, leaving out any detour that it's still on
  clock_ms: Int,  // the latest that it may finish its link
  detour: Window?,
}

// The whole of a detour has to stay open from the time that it `begins` until the bus is back on
// its route. So that has to be before `deadline`, when the first of its links or junctions closes.
type Window { begins: Int, deadline: Int, closures_over: Int }

fn Timing.slower_by(self, ms: Int) -> Timing {
  Timing { ..self, late: @late + ms / 1000, clock_ms: @clock_ms + ms }
}

// How late the bus is if it now rejoins its route, at a place where it's due at this time.
fn Timing.late_on_rejoining(self, due: Int) -> Int { max(@late, @clock_ms.ceil_div(1000) - due) }

fn Timing.is_as_good_as(self, other: Timing) -> Bool {
  // The search drops `other` for this, so that must never leave a bus later, wherever it rejoins.
  claim every due: Size {
    if result { @late_on_rejoining(due) <= other.late_on_rejoining(due) }
  }

  if @late > other.late or @clock_ms > other.clock_ms { return false }
  (some(ours), some(theirs)) = (@detour, other.detour) else return true
  ours.deadline >= theirs.deadline and ours.closures_over >= theirs.closures_over
}

// A way to reach a state. `from` is the index of the step before it.
type Step {
  state: State,
  cost: Int,
  cut_off: Int,  // the part of the cost that's for stops cut off the ends
  timing: Timing,
  from: Size?,
}

// A step's price, its clock, and its index, which breaks ties.
type Rank = (Int, Int, Size)

fn ranks_first(a: Rank, b: Rank) -> Bool { a < b }

// In a large town there are hundreds of ways to each street, each a little dearer and a little
// quicker than the last. So a dearer detour has to gain a second for each this many steps that the
// search has taken. That leaves small searches exact, and keeps large ones to a few ways a street.
const steps_per_second_gained = 10_000

// Dijkstra's algorithm, except that it comes back to a place by a dearer way if that's better
// timed.
type TimedSearch {
  problem: Problem,
  schedule: Schedule,
  aim: Aim,
  prices: StopPrices,
  rule: TwoStopRule,
  positions: Map<LinkId, List<Size>>,
  queue: Heap<Rank> = Heap(),
  steps: List<Step> = [],  // all that have been offered
  steps_taken: Size = 0,
  reached: Map<State, List<Timing>> = Map(),
}

fn TimedSearch.new(
  problem: Problem,
  schedule: Schedule,
  extent: Extent,
  aim: Aim,
  rule: TwoStopRule,
) -> TimedSearch {
  TimedSearch {
    problem,
    schedule,
    aim,
    prices: StopPrices.new(problem, extent),
    rule,
    positions: problem.positions_by_link(_ => true),
  }
}

fn TimedSearch.run(take self) -> Course? {
  for position in 0..@problem.route.links.size {
    cut_off = @prices.of_beginning(position) else continue
    timing = @timing_at(position, @schedule.late) else continue
    @offer(Step { state: @rule.start_at(position), cost: cut_off, cut_off, timing, from: none })
  }

  while @queue.pop(ranks_first) is some((_, _, index)) {
    if @aim is :cheapest_nearby and @steps_taken == nearby_steps { break }
    step = @steps[index]
    if @is_outdone(step) { continue }
    edit known = @reached.get_or_insert(step.state, [])
    known.retain(timing => not step.timing.is_as_good_as(timing))
    known.push(step.timing)

    onward = Step { ..step, from: index }
    @steps_taken += 1
    match step.state.place {
      :on_route(position) => {
        @offer_ending(onward, position, has_just_started: step.from is none)
        @offer_ways_on(onward, position)
      }
      :off_route(link, blocked_at) => @offer_turns(onward, link, blocked_at)
      :finished => return @course_to(index)
      :cancelled => return none
    }
  }

  none
}

fn TimedSearch.is_outdone(self, step: Step) -> Bool {
  known = @reached.get(step.state) else return false
  must_gain = @aim is :cheapest and step.state.place is :off_route(_, _)
  gain_ms = if must_gain { @steps_taken * 1000 / steps_per_second_gained } else { 0 }
  known.any(timing => timing.is_as_good_as(step.timing.slower_by(gain_ms)))
}

fn TimedSearch.offer(edit self, step: Step) {
  if @is_outdone(step) { return }
  price = if @aim is :longest { step.cut_off } else { step.cost }
  @queue.push((price, step.timing.clock_ms, @steps.size), ranks_first)
  @steps.push(step)
}

// `step` has the cost and the timing on reaching this place, and the state that the bus comes from.
fn TimedSearch.offer_move(edit self, place: Place, step: Step) {
  @offer(Step { ..step, state: @rule.go_to(place, step.state) })
}

fn TimedSearch.due_at(self, position: Size) -> Int {
  @schedule.departs + @problem.route.times[position]
}

// When a place with these closures next closes, for a bus that may be there from this time on.
fn TimedSearch.closing_time(self, closures: [ListedId], time: Int) -> Int {
  var closes = Int.max_value()
  for id in closures {
    period = @problem.listing.closures[id].period
    if not period.is_over_by(time) { closes = min(closes, period.from) }
  }

  closes
}

// Whether a bus that's this late can stay at one position until it's due at the next.
fn TimedSearch.is_open(self, position: Size, next: Size, late: Int) -> Bool {
  closures = @problem.link_closures(@problem.route.links[position])
  @due_at(next) + late < @closing_time(closures, @due_at(position))
}

// Whether a bus that's this late can drive through the junction at the end of this position.
fn TimedSearch.can_go_on(self, position: Size, late: Int) -> Bool {
  due = @due_at(position + 1)
  due + late < @closing_time(@problem.junction_closures(@problem.route.links[position]), due)
}

// The first position after this one that a bus that's this late can't drive, or can't get into.
fn TimedSearch.next_blocked(self, position: Size, late: Int) -> Size? {
  for next in position + 1..@problem.route.links.size {
    if not (@can_go_on(next - 1, late) and @is_open(next, next + 1, late)) { return next }
  }

  none
}

// Returns none if a bus that's this late can't drive this part of its route.
fn TimedSearch.timing_at(self, position: Size, late: Int) -> Timing? {
  if not @is_open(position, position + 1, late) { return none }
  Timing { late, clock_ms: (@due_at(position + 1) + late) * 1000, detour: none }
}

fn TimedSearch.offer_ending(edit self, step: Step, position: Size, has_just_started: Bool) {
  price = @prices.of_ending(position) else return
  state = @rule.end_from(step.state, has_just_started) else return
  @offer(Step { ..step, state, cost: step.cost + price, cut_off: step.cut_off + price })
}

fn TimedSearch.offer_ways_on(edit self, step: Step, position: Size) {
  (end, late) = (@problem.route.links.size, step.timing.late)
  if position + 1 == end or not @can_go_on(position, late) { return }
  if @timing_at(position + 1, late) is some(timing) {
    @offer_move(:on_route(position + 1), Step { ..step, timing })
  }

  blocked_at = @next_blocked(position, late) else return
  begins = @due_at(position + 1)
  detour = Window {
    begins,
    deadline: Int.max_value(),
    closures_over: @problem.listing.closures.count(closure => closure.period.is_over_by(begins)),
  }

  cost = step.cost + @prices.of_missing(position + 1, blocked_at)
  leaving = Step { ..step, cost, timing: Timing { ..step.timing, detour } }
  @offer_turns(leaving, @problem.route.links[position], blocked_at)
}

// A detour's window, once it takes in a place that has these closures.
fn TimedSearch.taking_in(self, detour: Window, closures: [ListedId]) -> Window {
  Window { ..detour, deadline: min(detour.deadline, @closing_time(closures, detour.begins)) }
}

fn TimedSearch.offer_turns(edit self, step: Step, link: LinkId, blocked_at: Size) {
  (map, timing) = (@problem.map, step.timing)
  so_far = timing.detour else panic("the bus is going round an obstacle")
  detour = @taking_in(so_far, @problem.junction_closures(link))
  for exit in map.junctions[map.links[link].to].exits {
    turned = step.cost + (@problem.turn_price(link, exit) else continue)
    for position in copy (@positions.get(exit) else []) {
      if position <= blocked_at { continue }
      late = timing.late_on_rejoining(@due_at(position))
      if @due_at(position) + late >= detour.deadline { continue }

      // A bus that leaves out a loop waits where it is.
      if step.state.place is :on_route(left) and not @is_open(left, position, late) { continue }
      if @timing_at(position, late) is some(rejoined) {
        cost = turned + @prices.of_missing(blocked_at, position)
        @offer_move(:on_route(position), Step { ..step, cost, timing: rejoined })
      }
    }

    metres = map.links[exit].metres
    clock_ms = timing.clock_ms + metres * detour_ms_per_metre
    longer = @taking_in(detour, @problem.link_closures(exit))
    if clock_ms.ceil_div(1000) >= longer.deadline { continue }
    @offer_move(:off_route(exit, blocked_at), Step {
      ..step,
      cost: turned + metres,
      timing: Timing { late: timing.late, clock_ms, detour: longer },
    })
  }
}

fn TimedSearch.course_to(self, end: Size) -> Course {
  var legs = List<Leg>(), next: Size? = end
  while next is some(index) {
    if @problem.leg_at(@steps[index].state.place) is some(leg) { legs.push(leg) }
    next = @steps[index].from
  }

  legs.reverse()
  Course { legs }
}
