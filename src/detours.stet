// Finds the best course for a route that's blocked. This file has what its two searches share.
// The quick one is told what's in the way, and the timed one works that out from the clock.
//
// A course's cost is the metres that it drives off its route, plus a price for each stop that it
// misses and each turn that it adds. Driving on the route is free, so a course never gains by a
// short cut.
part obstacle_search, timed_search

import ./courses { Course, Leg, detour_ms_per_metre }
import ./listings { ListedId, Listing }
import ./routes { Route }
import ./search_states { Place, State, TwoStopRule, best_service }
import ./streets { Height, LinkId, StreetMap }

// How many metres of detour are as bad as one missed stop.
pub type StopWorth = Int where 1 <= it <= 1_000_000

// Without a price on turns, a detour through a grid of streets would be a staircase.
const turn_metres = 40

// A stop that's cut off the end of a trip costs this many times one that's bypassed, or a trip that
// has to lose one end would shed more of itself rather than go round another closure.
const cut_factor = 10

pub data Problem {
  map: read StreetMap,
  route: read Route,
  height: Height,
  listing: read Listing,
  stop_worth: StopWorth,
}

// The price of turning from one link into the next, or none if this bus can't.
fn Problem.turn_price(self, link: LinkId, exit: LinkId) -> Int? {
  (heading, next) = (@map.heading(link), @map.heading(exit))
  if heading.doubles_back_into(next) or not @map.allows_turn(link, exit) { return none }
  if not @map.links[exit].has_room_for(@height) { return none }
  if heading.turn_to(next) is :straight { 0 } else { turn_metres }
}

fn Problem.leg_at(self, place: Place) -> Leg? {
  match place {
    :on_route(position) => Leg { link: @route.links[position], position }
    :off_route(link, _) => Leg { link, position: none }
    :finished | :cancelled => none
  }
}

// Where each link comes in the route, for just the positions at which a bus may rejoin it.
fn Problem.positions_by_link(self, may_rejoin_at: fn(Size) -> Bool) -> Map<LinkId, List<Size>> {
  var positions = Map<LinkId, List<Size>>()
  for position, link in @route.links {
    if may_rejoin_at(position) { positions.get_or_insert(link, []).push(position) }
  }

  positions
}

fn Problem.link_closures(self, link: LinkId) -> [ListedId] { @listing.on_link(link) }

// The closures of the junction at the end of a link.
fn Problem.junction_closures(self, link: LinkId) -> [ListedId] {
  @listing.at_junction(@map.links[link].to)
}

pub type Extent = whole_route | any_part

// What a course pays for the stops that it leaves out.
type StopPrices {
  extent: Extent,
  stop_worth: StopWorth,
  calls_before: List<Int>,  // by position, with the total at the end
}

fn StopPrices.new(problem: Problem, extent: Extent) -> StopPrices {
  calls_before = List.filled_by(
    problem.route.links.size + 1,
    position => Int(problem.route.calls.partition_point(call => call.position < position)),
  )
  StopPrices { extent, stop_worth: problem.stop_worth, calls_before }
}

// The price of missing the calls from one position up to, but not including, another.
fn StopPrices.of_missing(self, from: Size, to: Size) -> Int {
  (@calls_before[to] - @calls_before[from]) * @stop_worth
}

// Returns none if a course may not begin there.
fn StopPrices.of_beginning(self, position: Size) -> Int? {
  if @may_begin_or_end(position, 0) { cut_factor * @of_missing(0, position) } else { none }
}

fn StopPrices.of_ending(self, position: Size) -> Int? {
  end = @calls_before.size - 1
  if @may_begin_or_end(position, end - 1) {
    cut_factor * @of_missing(position + 1, end)
  } else {
    none
  }
}

fn StopPrices.may_begin_or_end(self, position: Size, usual: Int) -> Bool {
  match @extent {
    :whole_route => position == usual
    :any_part => @calls_before[position] < @calls_before[position + 1]  // There's a stop here.
  }
}
