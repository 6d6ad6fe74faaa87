// What a driver makes of a set of directions. This is rule 6 in NOTES.md, for the claims in
// src/directions.stet, and none of it runs.
import ./courses { Leg }
import ./directions { Choice, Instruction }
import ./geometry { Heading, Side, Turn }
import ./streets { Junction, LinkId, StreetMap }

spec fn junction_after(map: StreetMap, id: LinkId) -> Junction? {
  link = try map.links.get(Int(id))
  map.junctions.get(Int(link.to))
}

spec fn heading_of(map: StreetMap, id: LinkId) -> Heading? {
  link = try map.links.get(Int(id))
  from = try map.junctions.get(Int(link.from))
  to = try map.junctions.get(Int(link.to))
  from.point.heading_to(to.point)
}

pub spec fn turn_between(map: StreetMap, link: LinkId, exit: LinkId) -> Turn? {
  from = try heading_of(map, link)
  to = try heading_of(map, exit)
  from.turn_to(to)
}

spec fn is_left_of(map: StreetMap, link: LinkId, other: LinkId) -> Bool {
  heading_of(map, link) is some(heading)
    and heading_of(map, other) is some(beside)
    and beside.leftward(heading) > 0
}

spec fn exits_after(map: StreetMap, link: LinkId) -> [LinkId] {
  junction = junction_after(map, link) else return []
  junction.exits
}

// Whether `exit` is another street that a driver could take this turn to mean.
spec fn is_rival(exit: LinkId, turn: Turn, map: StreetMap, link: LinkId, next: LinkId) -> Bool {
  exit != next and turn_between(map, link, exit) == turn
}

// The turn fits `next` and no other street, or else the choice counts along to it.
pub spec fn is_turn_into(
  turn: Turn,
  choice: Choice?,
  map: StreetMap,
  link: LinkId,
  next: LinkId,
) -> Bool {
  exits = exits_after(map, link)
  rivals = exits.count(exit => is_rival(exit, turn, map, link, next))
  on_left =
    exits.count(exit => is_rival(exit, turn, map, link, next) and is_left_of(map, exit, next))
  turn_between(map, link, next) == turn
    and if choice is some(counted) {
      counted.among == rivals + 1 and counted.number == on_left + 1
    } else {
      rivals == 0
    }
}

// Of all the streets that lead ahead, `next` is the furthest to this side.
pub spec fn is_fork_into(side: Side, map: StreetMap, link: LinkId, next: LinkId) -> Bool {
  turn_between(map, link, next) is some(:straight | :bear(_))
    and every other in exits_after(map, link) {
      if other != next and turn_between(map, link, other) is some(:straight | :bear(_)) {
        if side is :left { is_left_of(map, next, other) } else { is_left_of(map, other, next) }
      }
    }
}

pub spec fn leads_into(told: Instruction, map: StreetMap, link: LinkId, next: LinkId) -> Bool {
  map.links.get(Int(next))?.street == told.street and match told.action {
    :go(turn) => is_turn_into(turn, told.choice, map, link, next)
    :keep(side) => told.choice is none and is_fork_into(side, map, link, next)
  }
}

// A driver who's told nothing follows a bend, and goes straight on at a junction. Leaving the route
// never goes without saying.
pub spec fn goes_without_saying(map: StreetMap, leg: Leg, next: Leg) -> Bool {
  is_bend =
    junction_after(map, leg.link)?.arms == 2 and turn_between(map, leg.link, next.link) != :back
  (is_bend or is_turn_into(:straight, none, map, leg.link, next.link))
    and not (leg.position is some(left) and not (next.position is some(at) and at == left + 1))
}

// A driver who sets off `start` metres along the first leg, and does as these instructions say,
// drives these legs. The last of them begins `since` metres after the last instruction. Wherever
// a leg's entry time is later than the one before, the driver is told to wait for it.
pub spec fn guides(
  told: [Instruction],
  since: Int,
  map: StreetMap,
  legs: [Leg],
  entries: [Int],
  start: Int,
) -> Bool {
  if legs.size <= 1 { return told.is_empty() and since == -start }

  (before, next) = (legs[..legs.size - 1], legs[legs.size - 1])
  leg = legs[legs.size - 2]
  length = map.links.get(Int(leg.link))?.metres else return false
  entry = entries.get(legs.size - 1) else return false
  must_wait = entries.get(legs.size - 2) is some(previous) and previous < entry
  (not must_wait
      and goes_without_saying(map, leg, next)
      and guides(told, since - length, map, before, entries, start))
    or (since == 0
      and told.last() is some(last)
      and (if must_wait { last.wait_until == entry } else { last.wait_until is none })
      and leads_into(last, map, leg.link, next.link)
      and guides(told[..told.size - 1], last.metres - length, map, before, entries, start))
}
