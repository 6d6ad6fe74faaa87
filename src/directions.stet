// Turns a course into lefts and rights. Each set of directions runs from the last stop before a
// detour to the first one after it, since those are places that the driver can't mistake.
import ./clock
import ./closures { Closure }
import ./courses { Course, Leg }
import ./drivers {
  goes_without_saying, guides, is_fork_into, is_turn_into, leads_into, turn_between,
}
import ./geometry { Side, Turn }
import ./routes { Call, Network, Route }
import ./streets { LinkId, StreetMap }

pub type Action = go(Turn) | keep(Side)  // `keep` is for a fork

// Which street to take, where several answer to the same action. The leftmost is number 1.
pub data Choice { number: Int, among: Int }

// What to do at a junction, `metres` after the stop or the instruction before it.
pub data Instruction {
  metres: Int,
  wait_until: Int?,  // when the street reopens, if a quick bus could be here before that
  action: Action,
  choice: Choice?,
  street: Text,
  is_same_street: Bool,
  leaves_route: Bool,
}

pub data Directions { from: Call, instructions: List<Instruction>, last_metres: Int, to: Call }

// A gap between two stops in which a course leaves its route. Its legs begin at the index `start`,
// and `entries` has the time from which the bus may be on each.
pub data Gap { from: Call, to: Call, start: Size, entries: List<Int> }

pub fn for_gap(map: StreetMap, network: Network, course: Course, gap: Gap) -> Directions {
  legs = course.legs[gap.start..gap.start + gap.entries.size]
  between(map, network, gap.from, legs, gap.entries, gap.to)
}

pub fn gaps(
  map: StreetMap,
  route: Route,
  course: Course,
  departs: Int,
  closures: [Closure],
) -> List<Gap> {
  passages = course.journey(map, route, departs, 0).passages
  calls = route.calls.filter(call => course.makes(call))
  var found = List<Gap>()
  for at in 1..calls.size {
    (from, to) = (calls[at - 1], calls[at])
    (start, end) = (leg_index(course, from), leg_index(course, to) + 1)
    legs = course.legs[start..end]
    is_usual =
      legs.size == to.position - from.position + 1 and legs.all(leg => leg.position is not none)
    if is_usual { continue }

    entries = courses.entry_times(passages[start..end], departs + from.due, closures)
    found.push(Gap { from, to, start, entries })
  }

  found
}

fn leg_index(course: Course, call: Call) -> Size {
  course.legs.find_where(leg => leg.position == call.position)
    else panic("the course makes this call")
}

// `entries` has the time from which the bus may be on each leg.
fn between(
  map: StreetMap,
  network: Network,
  from: Call,
  legs: [Leg],
  entries: [Int],
  to: Call,
) -> Directions {
  require not legs.is_empty() and entries.size == legs.size
  claim result.from == from and result.to == to
  claim guides(
    result.instructions,
    result.last_metres - network.stops[to.stop].metres,
    map,
    legs,
    entries,
    network.stops[from.stop].metres,
  )

  var instructions = List<Instruction>(), metres = -network.stops[from.stop].metres
  for at in 1..legs.size {
    // `metres` is how far the driver has come since the last instruction.
    invariant guides(
      instructions,
      metres,
      map,
      legs[..at],
      entries,
      network.stops[from.stop].metres,
    )

    metres += map.links[legs[at - 1].link].metres
    wait_until = if entries[at] > entries[at - 1] { entries[at] } else { none }
    instructions.push(instruction_at(map, legs[at - 1], legs[at], metres, wait_until) else continue)
    metres = 0
  }

  Directions { from, instructions, last_metres: metres + network.stops[to.stop].metres, to }
}

fn instruction_at(
  map: StreetMap,
  leg: Leg,
  next: Leg,
  metres: Int,
  wait_until: Int?,
) -> Instruction? {
  claim if result is some(told) {
    told.metres == metres
      and told.wait_until == wait_until
      and leads_into(told, map, leg.link, next.link)
  } else {
    wait_until is none and goes_without_saying(map, leg, next)
  }

  action = action_at(map, leg.link, next.link)
  choice = if action is :go(turn) { choice_at(map, leg.link, turn, next.link) } else { none }
  street = map.links[next.link].street
  is_same_street = map.links[leg.link].street == street
  is_just_a_bend = map.junctions[map.links[leg.link].to].arms == 2 and action is not :go(:back)
  is_plain = is_just_a_bend or (action is :go(:straight) and choice is none)

  // Where the route turns and the detour doesn't, a driver who's told nothing turns from habit.
  leaves_route = leg.position is some(position) and next.position != position + 1
  if is_same_street and is_plain and not leaves_route and wait_until is none { return none }

  Instruction { metres, wait_until, action, choice, street, is_same_street, leaves_route }
}

fn is_ahead(turn: Turn) -> Bool { turn is :straight | :bear(_) }

// Where two streets both lead ahead, "straight on" or "bear left" could mean either.
fn action_at(map: StreetMap, link: LinkId, next: LinkId) -> Action {
  claim match result {
    :go(turn) => turn_between(map, link, next) == turn
    :keep(side) => is_fork_into(side, map, link, next)
  }

  heading = map.heading(link)
  turn = heading.turn_to(map.heading(next))
  if not is_ahead(turn) { return :go(turn) }

  // For each other street that leads ahead, this is positive if it lies to the left of ours.
  others = map.junctions[map.links[link].to].exits
    .filter(exit => exit != next and is_ahead(heading.turn_to(map.heading(exit))))
    .map(exit => map.heading(next).leftward(map.heading(exit)))
  if others.is_empty() { return :go(turn) }
  if others.all(leftward => leftward > 0) { return :keep(:right) }
  if others.all(leftward => leftward < 0) { return :keep(:left) }
  :go(turn)
}

// "Turn left" could mean either of two streets on the left, and they may even share a name.
fn choice_at(map: StreetMap, link: LinkId, turn: Turn, next: LinkId) -> Choice? {
  claim if turn_between(map, link, next) == turn { is_turn_into(turn, result, map, link, next) }

  others = map.junctions[map.links[link].to].exits.filter(
    exit => exit != next and map.heading(link).turn_to(map.heading(exit)) == turn
  )
  if others.is_empty() { return none }

  to_the_left = others.count(exit => map.heading(next).leftward(map.heading(exit)) > 0)
  Choice { number: to_the_left + 1, among: others.size + 1 }
}

spec fn leads(action: Action, side: Side) -> Bool {
  action is :go(:bear(named) | :turn(named) | :sharp(named)) | :keep(named) and named == side
}

table side_text(side: Side) -> Str {
  :left  => "LEFT"
  :right => "RIGHT"
}

fn Action.text(self) -> Text {
  claim result.ends_with("LEFT") == leads(self, :left)
  claim result.ends_with("RIGHT") == leads(self, :right)
  claim result.ends_with("STRAIGHT ON") == (self is :go(:straight))

  match self {
    :go(:straight) => "go STRAIGHT ON"
    :go(:bear(side)) => "bear {side_text(side)}"
    :go(:turn(side)) => "turn {side_text(side)}"
    :go(:sharp(side)) => "turn sharp {side_text(side)}"
    :go(:back) => "turn round as usual"  // Only a route does this, and never a detour.
    :keep(side) => "keep {side_text(side)}"
  }
}

// The sheet never uses the same words for two different things to do.
pub proof fn words_differ(one: Action, other: Action) {
  claim if one != other { one.text() != other.text() }
}

fn Choice.text(self) -> Text {
  suffix = match @number {
    1 => "st"
    2 => "nd"
    3 => "rd"
    else => "th"
  }

  "{@among} streets lead that way: take the {@number}{suffix} from the left"
}

pub fn Instruction.text(self) -> Text {
  claim result.contains(@action.text())
  claim if @wait_until is some(time) { result.contains(clock.depot_text(time)) }

  preposition = if @is_same_street { "to stay on" } else { "into" }
  wait = if @wait_until is some(time) {
    "WAIT until {clock.depot_text(time)} for the street to reopen, then "
  } else {
    ""
  }

  warning = if @leaves_route { "leave your route: " } else { "" }
  which = if @choice is some(choice) { " ({choice.text()})" } else { "" }
  "After {@metres.with_commas()} m, {wait}{warning}{@action.text()} {preposition} {@street}{which}."
}
