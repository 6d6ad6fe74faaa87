// Finds the stretch of a street that a dispatcher means, and the junctions that closing it shuts.
import ./streets { JunctionId, LinkId, StreetMap }
import ./tables { Mistake }

// Some or all of a street. `place` describes it for people.
pub data Stretch { place: Text, links: Set<LinkId> }

pub type Street { name: Text, links: List<LinkId> }

pub fn Street.named(map: StreetMap, typed: Str) -> Street {
  links = map.links_of(typed)
  first = links.first() else fail Mistake { message: "there's no street called {typed}" }
  Street { name: map.links[first].street, links }
}

pub fn Street.whole(self) -> Stretch { Stretch { place: @name, links: Set.of(@links) } }

// Each end is a junction or a turning, as it was typed.
pub fn Street.between(self, map: StreetMap, one: Str, other: Str) -> Stretch {
  (one_end, other_end) = (@find_end(map, one), @find_end(map, other))
  Stretch {
    place: "{@name} between {one_end.text(map)} and {other_end.text(map)}",
    links: @section(map, one_end, other_end),
  }
}

pub fn Street.along(self, map: StreetMap, junctions: [Str]) -> Stretch {
  way = @read_way(map, junctions)
  Stretch { place: "{@name} along junctions {way_text(map, way)}", links: @links_along(map, way) }
}

// The junctions at which two or more pieces of these links meet. A piece has a link for each way
// that it can be driven, so it's the neighbours that are counted.
pub fn junctions_within(map: StreetMap, links: [LinkId]) -> Set<JunctionId> {
  claim every junction: JunctionId {
    result.has(junction) == any one: JunctionId, other: JunctionId {
      one != other and joins(map, links, junction, one) and joins(map, links, junction, other)
    }
  }

  var within = Set<JunctionId>()
  for junction, others in neighbours_by(map, links) {
    if others.size >= 2 { within.add(junction) }
  }

  within
}

spec fn joins(map: StreetMap, links: [LinkId], a: JunctionId, b: JunctionId) -> Bool {
  any id in links {
    map.links.get(Int(id)) is some(link)
      and ((link.from == a and link.to == b) or (link.from == b and link.to == a))
  }
}

// One end of a closure. `turning` is the street that it was named by, if it wasn't by its junction.
type End { typed: Text, junction: JunctionId, turning: Text? }

fn End.text(self, map: StreetMap) -> Text {
  @turning else "junction {map.junctions[@junction].name}"
}

// The links between two ends. If that could mean two things it's refused, since a wrong guess would
// send buses into the closure.
fn Street.section(self, map: StreetMap, one_end: End, other_end: End) -> Set<LinkId> {
  (start, goal) = (one_end.junction, other_end.junction)
  ends = "{one_end.typed} and {other_end.typed}"
  if start == goal { fail Mistake { message: "{ends} are the same place" } }

  neighbours = neighbours_by(map, @links)
  way = find_way(neighbours, start, goal, without: none)
    else fail Mistake { message: "{@name} doesn't run between {ends}" }

  // Two neighbouring junctions, given by name, always mean the piece that joins them.
  is_exact = way.size == 2 and one_end.turning is none and other_end.turning is none
  if not is_exact
      and pieces_of(way).any(piece => find_way(neighbours, start, goal, piece) is not none) {
    fail Mistake {
      message: "{@name} runs more than one way between {ends}, "
        + "so list the junctions of each way in a row of its own: "
        + "leave `and` blank, and make `between` a list such as {way_text(map, way)}",
    }
  }

  @links_along(map, way)
}

// The junctions that a row lists. They may go either way along a one-way street.
fn Street.read_way(self, map: StreetMap, names: [Str]) -> List<JunctionId> {
  neighbours = neighbours_by(map, @links)
  var way = List<JunctionId>()
  for at, name in names {
    // A turning such as Mill Lane, with the other end left out, looks like a list too.
    junction = map.find_junction(name) else fail Mistake {
      message: "there's no junction {name}, so correct the list, or give both ends of the closure",
    }

    if way.has(junction) { fail Mistake { message: "{name} is in the list twice" } }
    if way.last() is some(last) and not (neighbours.get(last) else []).has(junction) {
      fail Mistake { message: "{name} isn't next to {names[at - 1]} on {@name}" }
    }

    way.push(junction)
  }

  way
}

fn Street.links_along(self, map: StreetMap, way: [JunctionId]) -> Set<LinkId> {
  pieces = Set.of(pieces_of(way))
  Set.of(@links.filter(id => pieces.has(piece_between(map.links[id].from, map.links[id].to))))
}

fn way_text(map: StreetMap, way: [JunctionId]) -> Text {
  way.map(id => map.junctions[id].name).join(" ")
}

// An end is a junction on this street, or another street that meets it. A road and a junction may
// both be called A1, so the name is tried as each.
fn Street.find_end(self, map: StreetMap, typed: Str) -> End {
  is_this_street = streets.key_of(typed) == streets.key_of(@name)
  turning: List<LinkId> = if is_this_street { [] } else { map.links_of(typed) }
  (junction, on_turning) = (junction_called(map, typed), junctions_on(map, turning))
  places = junctions_on(map, @links).keys().filter(id => id == junction or on_turning.has(id))
  is_a_junction = places.any(id => id == junction)
  if places.is_empty() {
    fail Mistake { message: "{typed} isn't a junction or a turning on {@name}" }
  }

  if places.size > 1 {
    names = places.map(id => map.junctions[id].name)
    problem = if is_a_junction {
      "could be more than one place on {@name}, so name one of junction {names.join(", junction ")}"
    } else {
      "meets {@name} more than once, so name one of {names.join(", ")}"
    }

    fail Mistake { message: "{typed} {problem}" }
  }

  End {
    typed,
    junction: places[0],
    turning: if is_a_junction { none } else { map.links[turning[0]].street },
  }
}

// A junction is written as "H4" or "junction H4".
fn junction_called(map: StreetMap, typed: Str) -> JunctionId? {
  match names_in(map, typed) {
    [name] => map.find_junction(name)
    [word, name] if word.equals_no_case_ascii("junction") => map.find_junction(name)
    else => none
  }
}

// The words of a cell, except that a junction whose own name has a no-break space stays whole.
pub fn names_in(map: StreetMap, cell: Str) -> List<Str> {
  var names = List<Str>()
  for word in cell.words() {
    if map.find_junction(word) is none {
      names.append(tables.words_in(word))
    } else {
      names.push(word)
    }
  }

  names
}

fn junctions_on(map: StreetMap, links: [LinkId]) -> Set<JunctionId> {
  var junctions = Set<JunctionId>()
  for id in links { junctions.extend([map.links[id].from, map.links[id].to]) }
  junctions
}

// The street between two neighbouring junctions, whichever way it's driven.
type Piece = (JunctionId, JunctionId)
type Neighbours = Map<JunctionId, List<JunctionId>>

fn piece_between(a: JunctionId, b: JunctionId) -> Piece {
  if a < b { (a, b) } else { (b, a) }
}

fn pieces_of(way: [JunctionId]) -> List<Piece> {
  List.filled_by(way.size - 1, at => piece_between(way[at], way[at + 1]))
}

fn neighbours_by(map: StreetMap, links: [LinkId]) -> Neighbours {
  claim every a: JunctionId, b: JunctionId {
    (result.get(a) is some(others) and others.has(b)) == joins(map, links, a, b)
  }

  claim every _, others in result { others.size < 2 or others[0] != others[1] }

  var neighbours = Map<JunctionId, List<JunctionId>>()
  for id in links {
    link = map.links[id]
    neighbours.get_or_insert(link.from, []).push_unique(link.to)
    neighbours.get_or_insert(link.to, []).push_unique(link.from)
  }

  neighbours
}

// The junctions, in order, of the way with the fewest pieces from one to another.
fn find_way(
  neighbours: Neighbours,
  start: JunctionId,
  goal: JunctionId,
  without: Piece?,
) -> List<JunctionId>? {
  var came_from = Map.of_pairs([(start, start)]), queue = Deque<JunctionId>()
  queue.push_back(start)
  while not came_from.has(goal) {
    here = try queue.pop_front()
    for next in neighbours[here] {
      if came_from.has(next) or without == piece_between(here, next) { continue }
      came_from[next] = here
      queue.push_back(next)
    }
  }

  var way: List<JunctionId> = [goal], at = goal
  while at != start {
    at = came_from[at]
    way.push(at)
  }

  way.reverse()
  way
}
