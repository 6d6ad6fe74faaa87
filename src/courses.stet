// The way that a bus really drives on one trip, when it's where, and whether that's safe.
import ./closures { Closure }
import ./geometry { is_u_turn }
import ./routes { Call, Route }
import ./streets { Height, JunctionId, LinkId, StreetMap }

// `position` is where the link is in the route, or none on a detour.
pub data Leg { link: LinkId, position: Size? }

// A course begins and ends on its route, and its positions rise.
pub data Course { legs: List<Leg> }

pub fn Course.usual(route: Route) -> Course {
  claim result.legs.size == route.links.size
  claim every at, leg in result.legs { leg.link == route.links[at] and leg.position == at }

  Course {
    legs: List.filled_by(route.links.size, at => Leg { link: route.links[at], position: at }),
  }
}

pub fn Course.makes(self, call: Call) -> Bool {
  claim result == any leg in @legs { leg.position == call.position }

  @legs.any(leg => leg.position == call.position)
}

// How many of its route's calls come before the course begins, or after it ends.
pub fn Course.stops_cut_off(self, route: Route) -> Int {
  (some(first), some(last)) = (@legs.first()?.position, @legs.last()?.position)
    else panic("a course begins and ends on its route")
  route.calls.count(call => call.position < first or call.position > last)
}

// Whether the course starts after its route's first stop, or ends before the last.
pub fn Course.is_cut_short(self, route: Route) -> Bool {
  not (@makes(route.calls[0]) and @makes(route.calls[route.calls.size - 1]))
}

// Someone can ride from one stop to a different one, or back to the same if the route has no other.
pub spec fn is_a_service(course: Course, route: Route) -> Bool {
  any to in 0..route.calls.size {
    any from in 0..to {
      course.makes(route.calls[from])
        and course.makes(route.calls[to])
        and (route.calls[from].stop != route.calls[to].stop
          or every call in route.calls { call.stop == route.calls[to].stop })
    }
  }
}

pub fn Course.takes_anyone_anywhere(self, route: Route) -> Bool {
  claim result == is_a_service(self, route)

  first = route.calls.find_where(call => @makes(call)) else return false
  any at in first + 1..route.calls.size {
    route.is_a_ride(route.calls[first], route.calls[at]) and @makes(route.calls[at])
  }
}

// The rule that Course.is_drivable tests, in the map's own terms.
pub spec fn obeys_map(course: Course, map: StreetMap, height: Height) -> Bool {
  (every leg in course.legs {
    Int(leg.link) < map.links.size
      and not (map.links[leg.link].height_limit is some(limit) and limit < height)
  })
    and every at in 1..course.legs.size {
      map.links[course.legs[at - 1].link].to == map.links[course.legs[at].link].from
        and not map.banned_turns.has((course.legs[at - 1].link, course.legs[at].link))
    }
}

pub fn Course.is_drivable(self, map: StreetMap, height: Height) -> Bool {
  claim result == obeys_map(self, map, height)

  for at, leg in @legs {
    if not map.links[leg.link].has_room_for(height) { return false }
    if at > 0 and not map.allows_turn(@legs[at - 1].link, leg.link) { return false }
  }

  true
}

// Any U-turn is one of the route's own, from one of its links to the next.
pub spec fn adds_no_u_turn(course: Course, map: StreetMap) -> Bool {
  every at in 1..course.legs.size {
    (leg, next) = (course.legs[at - 1], course.legs[at])
    (leg.position is some(position) and next.position == position + 1)
      or not is_u_turn(map.heading(leg.link), map.heading(next.link))
  }
}

pub fn Course.adds_u_turn(self, map: StreetMap) -> Bool {
  claim result == not adds_no_u_turn(self, map)

  any at in 1..@legs.size {
    (leg, next) = (@legs[at - 1], @legs[at])
    is_usual = leg.position is some(position) and next.position == position + 1
    not is_usual and map.heading(leg.link).doubles_back_into(map.heading(next.link))
  }
}

// A leg that has a position really is that part of the route, and the parts come in order. So a
// course that makes a call passes that stop.
pub spec fn keeps_to_route(course: Course, route: Route) -> Bool {
  every at, leg in course.legs {
    if leg.position is some(position) {
      route.links.get(position) == leg.link and every earlier in course.legs[..at] {
        if earlier.position is some(passed) { passed < position }
      }
    }
  }
}

pub fn Course.is_along(self, route: Route) -> Bool {
  claim if result { keeps_to_route(self, route) }

  var reached = -1
  for leg in @legs {
    position = leg.position else continue
    if position <= reached or route.links.get(position) != leg.link { return false }
    reached = position
  }

  true
}

// The times between which a bus may drive through a junction.
pub data Crossing { junction: JunctionId, earliest: Int, latest: Int }

// The times between which a bus may be on a leg. The first leg has no way in.
pub data Passage { leg: Leg, earliest: Int, latest: Int, way_in: Crossing? }

// `late` is how many seconds behind its timetable the bus may finish.
pub data Journey { passages: List<Passage>, late: Int }

pub const detour_ms_per_metre = 240  // 15 km/h

// When the timetable has a bus reach a position, in seconds after it departs.
spec fn due(route: Route, position: Int) -> Int { route.times.get(position) else 0 }

// The position at which a course was last on its route, before this leg.
spec fn left_at(legs: [Leg], at: Int) -> Int {
  decreases at

  leg = legs.get(at - 1) else return 0
  if leg.position is some(position) { position } else { left_at(legs, at - 1) }
}

// The position at which a course is next on its route, from this leg on.
spec fn rejoins_at(legs: [Leg], at: Int) -> Int {
  decreases legs.size - at

  leg = legs.get(at) else return 0
  if leg.position is some(position) { position } else { rejoins_at(legs, at + 1) }
}

spec fn metres_to_rejoin(legs: [Leg], at: Int, map: StreetMap) -> Int {
  decreases legs.size - at
  claim result >= 0

  leg = legs.get(at) else return 0
  if leg.position is not none { return 0 }
  (map.links.get(Int(leg.link))?.metres else 0) + metres_to_rejoin(legs, at + 1, map)
}

// The time that's lost by the detours that begin in the first `count` legs. At 15 km/h a detour
// takes 24 seconds for 100 m, and one that's quicker than the timetable wins nothing back.
spec fn time_lost(legs: [Leg], count: Int, map: StreetMap, route: Route) -> Int {
  decreases count
  claim result >= 0

  leg = legs.get(count - 1) else return 0
  before = time_lost(legs, count - 1, map, route)
  left = legs.get(count - 2)?.position else return before
  if leg.position is not none { return before }

  allowed = due(route, rejoins_at(legs, count - 1)) - due(route, left + 1)
  before + max((metres_to_rejoin(legs, count - 1, map) * 24 + 99) / 100 - allowed, 0)
}

// The positions between whose times the timetable has a bus on this leg.
spec fn span_of(legs: [Leg], at: Int) -> (Int, Int) {
  position = legs.get(at)?.position else return (left_at(legs, at) + 1, rejoins_at(legs, at))
  if legs.get(at + 1)?.position is some(next) { (position, next) } else { (position, position + 1) }
}

// Times a course, for a bus that's due to leave at `departs` and may already be `late`.
//
// The bus is never ahead of its timetable, and may or may not make up lost time. Its speed on a
// detour is only a guess, so it may be on any of the detour's links at any time during it. That
// goes for its junctions too, from the one where it leaves the route to the one where it rejoins.
pub fn Course.journey(self, map: StreetMap, route: Route, departs: Int, late: Int) -> Journey {
  claim result.passages.size == @legs.size
  claim result.late == late + time_lost(@legs, @legs.size, map, route)
  claim every at, passage in result.passages {
    passage.leg == @legs[at]
      and passage.earliest == departs + due(route, span_of(@legs, at).0)
      and passage.latest
        == departs + due(route, span_of(@legs, at).1) + late + time_lost(@legs, at + 1, map, route)
  }

  claim every at, passage in result.passages {
    if passage.way_in is some(crossing) {
      at > 0
        and crossing.junction == map.links.get(Int(@legs[at].link))?.from
        and crossing.earliest == departs + due(route, left_at(@legs, at) + 1)
        and crossing.latest
          == departs
            + due(route, rejoins_at(@legs, at))
            + late
            + time_lost(@legs, at + 1, map, route)
    } else {
      at == 0
    }
  }

  claim if @legs.all(leg => leg.position is not none) { result.late == late }

  // There's no moment at which the bus is nowhere, and so out of every closure's reach.
  claim if late >= 0 {
    every at in 1..@legs.size {
      result.passages[at].earliest <= result.passages[at - 1].latest
    }
  }

  var passages = List<Passage>(), delay = late, earliest = departs, latest = departs
  var leaves = departs  // when the bus is due at the end of the last leg that was on its route
  for at, leg in @legs {
    invariant at == 0
      or (earliest == passages[at - 1].earliest and latest == passages[at - 1].latest)
    invariant if at > 0 and late >= 0 { earliest <= latest or @legs[at - 1].position is not none }
    invariant at == 0 or leaves == departs + due(route, left_at(@legs, at) + 1)

    if leg.position is some(position) {
      // A bus that leaves out a loop of its route waits here, so as not to run early.
      next = @legs.get(at + 1)?.position else (position + 1)
      earliest = departs + route.times[position]
      latest = departs + route.times[next] + delay
    } else if @legs[at - 1].position is some(left) {
      (metres, rejoined) = @detour_from(at, map)
      allowed = route.times[rejoined] - route.times[left + 1]
      delay += max((metres * detour_ms_per_metre).ceil_div(1000) - allowed, 0)
      earliest = departs + route.times[left + 1]
      latest = departs + route.times[rejoined] + delay
    }

    crossing = Crossing {
      junction: map.links[leg.link].from,
      earliest: leaves,
      latest: if leg.position is not none { earliest + delay } else { latest },
    }

    passages.push(Passage { leg, earliest, latest, way_in: if at > 0 { crossing } else { none } })
    if leg.position is some(position) { leaves = departs + route.times[position + 1] }
  }

  Journey { passages, late: delay }
}

// The length of the detour that starts at this leg, and the position at which it rejoins the route.
fn Course.detour_from(self, start: Size, map: StreetMap) -> (Int, Size) {
  claim result.0 == metres_to_rejoin(@legs, start, map) and result.1 == rejoins_at(@legs, start)

  var metres = 0
  for at in start..@legs.size {
    leg = @legs[at]
    if leg.position is some(rejoined) { return (metres, rejoined) }
    metres += map.links[leg.link].metres
  }

  panic("a course ends on its route")
}

// The harm itself: the bus may be on a link or in a junction at a time when that's shut.
pub spec fn runs_into(passage: Passage, closure: Closure) -> Bool {
  runs_along(passage, closure)
    or (passage.way_in is some(crossing) and runs_across(crossing, closure))
}

spec fn runs_along(passage: Passage, closure: Closure) -> Bool {
  closure.links.has(passage.leg.link) and any time: Int {
    passage.earliest <= time <= passage.latest and closure.period.includes(time)
  }
}

spec fn runs_across(crossing: Crossing, closure: Closure) -> Bool {
  closure.junctions.has(crossing.junction) and any time: Int {
    crossing.earliest <= time <= crossing.latest and closure.period.includes(time)
  }
}

pub spec fn keeps_clear(journey: Journey, closures: [Closure]) -> Bool {
  every passage in journey.passages {
    every closure in closures { not runs_into(passage, closure) }
  }
}

pub fn Passage.meets(self, closure: Closure) -> Bool {
  claim result == runs_into(self, closure)

  @is_closed_by(closure) or (@way_in is some(crossing) and crossing.is_shut_by(closure))
}

// Whether the leg's own link is closed, whatever the way in.
pub fn Passage.is_closed_by(self, closure: Closure) -> Bool {
  claim result == runs_along(self, closure)

  closure.period.overlaps(@earliest, @latest) and closure.links.has(@leg.link)
}

pub fn Crossing.is_shut_by(self, closure: Closure) -> Bool {
  claim result == runs_across(self, closure)

  closure.period.overlaps(@earliest, @latest) and closure.junctions.has(@junction)
}

pub fn Journey.is_clear_of(self, closures: [Closure]) -> Bool {
  claim result == keeps_clear(self, closures)

  @passages.all(passage => closures.all(closure => not passage.meets(closure)))
}

// A bus that's ahead of the timetable may drive into this leg from `time` on, and is no worse off.
spec fn may_enter_at(passage: Passage, time: Int, closures: [Closure]) -> Bool {
  every closure in closures {
    if passage.earliest <= passage.latest and not runs_along(passage, closure) {
      not runs_along(Passage { ..passage, earliest: time }, closure)
    }
  }
    and if passage.way_in is some(crossing) {
      every closure in closures {
        if crossing.earliest <= passage.earliest <= crossing.latest
            and not runs_across(crossing, closure) {
          not runs_across(Crossing { ..crossing, earliest: time }, closure)
        }
      }
    }
}

// Whether a closure shuts this leg or the way in to it, at whatever time.
fn Passage.is_in_reach_of(self, closure: Closure) -> Bool {
  closure.links.has(@leg.link)
    or (@way_in is some(crossing) and closure.junctions.has(crossing.junction))
}

// When a bus that could be here at `time` may enter this leg, once it and the way in have reopened.
fn Passage.entry_time(self, time: Int, closures: [Closure]) -> Int {
  claim may_enter_at(self, result, closures)
  claim time <= result <= max(time, @earliest)

  var entry = time
  for at, closure in closures {
    invariant every seen in closures[..at] {
      if @is_in_reach_of(seen) and seen.period.until is some(end) {
        end <= entry or end > @earliest
      }
    }

    end = closure.period.until else continue
    if entry < end <= @earliest and @is_in_reach_of(closure) { entry = end }
  }

  // A closure that's in force after `entry` lasts until the bus is due, so the plan has seen it.
  prove every closure in closures {
    if @earliest <= @latest
        and closure.links.has(@leg.link)
        and closure.period.includes(@earliest) {
      runs_along(self, closure)
    }
  }

  prove if @way_in is some(crossing) {
    every closure in closures {
      if crossing.earliest <= @earliest <= crossing.latest
          and closure.junctions.has(crossing.junction)
          and closure.period.includes(@earliest) {
        runs_across(crossing, closure)
      }
    }
  }

  entry
}

// A driver only has times for the stops, and a detour may be much quicker than the timetable. So
// for a bus that leaves a stop on the first of these legs, this is how soon it may be on each.
pub fn entry_times(passages: [Passage], leaves: Int, closures: [Closure]) -> List<Int> {
  require not passages.is_empty()
  claim result.size == passages.size and result[0] == leaves
  claim every at in 1..passages.size { may_enter_at(passages[at], result[at], closures) }

  // No wait makes the bus late.
  claim every at in 1..passages.size {
    result[at - 1] <= result[at] <= max(result[at - 1], passages[at].earliest)
  }

  var times: List<Int> = [leaves]
  for at in 1..passages.size { times.push(passages[at].entry_time(times[at - 1], closures)) }
  times
}

// On this journey along the whole of a route, there's a closure between each stop and the next,
// unless that's the same stop again, on a route that has others. A bus that starts at a stop
// doesn't need the way in to it.
pub spec fn is_blocked_throughout(usual: Journey, route: Route, closures: [Closure]) -> Bool {
  every at in 1..route.calls.size {
    stop = route.calls[at].stop
    (route.calls[at - 1].stop == stop and any call in route.calls { call.stop != stop })
      or any position in route.calls[at - 1].position..route.calls[at].position + 1 {
        usual.passages.get(position) is some(passage) and any closure in closures {
          if position == route.calls[at - 1].position {
            runs_along(passage, closure)
          } else {
            runs_into(passage, closure)
          }
        }
      }
  }
}

pub fn Journey.can_join_two_stops(self, route: Route, closures: [Closure]) -> Bool {
  claim result == not is_blocked_throughout(self, route, closures)

  any at in 1..route.calls.size {
    route.is_a_ride(route.calls[at - 1], route.calls[at])
      and every position in route.calls[at - 1].position..route.calls[at].position + 1 {
        (passage, is_start) = (@passages[position], position == route.calls[at - 1].position)
        not closures.any(closure => {
          if is_start { passage.is_closed_by(closure) } else { passage.meets(closure) }
        })
      }
  }
}
