// The states that both searches go through, and the rule that a trip serves two different stops.
// A search gets every state from that rule, and so can't finish a course that breaks it.
import ./courses { Course }
import ./routes { Call, Route, StopId }
import ./streets { LinkId }

// The searches are over links and not junctions, since a banned turn depends on where the bus came
// from. A detour remembers the position at which its route is blocked, and has to rejoin beyond it.
pub type Place = on_route(Size) | off_route(link: LinkId, blocked_at: Size) | finished | cancelled

// What a bus has yet to call at, before it may finish.
type Need = nothing | stop_other_than(StopId)

pub type State { pub readonly place: Place, need: Need }

// A course that only comes back to the stop where it began is no service. Ruling that out slows a
// search, so it's only done for the `watched` stops, which a search has been seen to serve alone.
pub type TwoStopRule { route: read Route, watched: List<StopId> = [] }

// Repeats a search until its course takes someone somewhere, or it finds none.
pub fn best_service(route: Route, search: fn(TwoStopRule) -> Course?) -> Course? {
  var rule = TwoStopRule { route }
  loop {
    course = try search(rule)
    if course.takes_anyone_anywhere(route) { return course }
    call =
      route.calls.first_where(call => course.makes(call)) else panic("a course begins at a stop")
    rule.watched.push(call.stop)
  }
}

pub fn TwoStopRule.start_at(self, position: Size) -> State {
  need: Need = match @calls_at(position) {
    [call] if @watched.has(call.stop) => :stop_other_than(call.stop)
    else => :nothing
  }

  State { place: :on_route(position), need }
}

pub fn TwoStopRule.go_to(self, place: Place, from: State) -> State {
  is_met = from.need is :stop_other_than(stop)
    and place is :on_route(position)
    and @calls_at(position).any(call => call.stop != stop)
  State { place, need: if is_met { :nothing } else { from.need } }
}

// What it would mean to end the trip in this state, or none if the bus may not. To end it after a
// single call is to cancel it, so a search weighs cancelling like any other way to cut it short.
pub fn TwoStopRule.end_from(self, state: State, has_just_started: Bool) -> State? {
  :on_route(position) = state.place else return none
  if has_just_started and @calls_at(position).size == 1 {
    return State { place: :cancelled, need: :nothing }
  }

  if state.need is :nothing { State { place: :finished, need: :nothing } } else { none }
}

fn TwoStopRule.calls_at(self, position: Size) -> [Call] {
  first = @route.calls.partition_point(call => call.position < position)
  end = @route.calls.partition_point(call => call.position <= position)
  @route.calls[first..end]
}
