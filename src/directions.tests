// The directions for a route from A to Z, when the bus goes by these junctions.
//
//        E---F---G   West Fork runs B C E, and East Fork runs B K F.
//       /        |
//   C  D  K      |
//    \ | /       |
//      B         |
//      |         |
//  A---M---------N---Z
fn directions_by(
  path: Str,
  usual: Str = "A 1@0 M 2@1 N 3@2 Z",
  streets_added: Str = "",
) -> List<Text> {
  map = streets.load(
    """
      junction,east,north
      A,-100,0
      M,0,0
      N,300,0
      Z,400,0
      B,0,100
      C,-60,200
      D,0,200
      K,60,200
      E,100,300
      F,200,300
      G,300,300
      X,10,150
      """,
    """
      street,junctions,one_way,height_limit
      Main Street,A M N Z,,
      Hill Road,M B D E F,,
      West Fork,B C E,,
      East Fork,B K F,,
      Top Road,F G,,
      Down Lane,G N,,
      {streets_added}
      """,
    "from,via,to",
  )
  network = routes.load(
    map,
    "stop,name,from,to,metres\n1,First,A,M,30\n2,Middle,M,N,150\n3,Last,N,Z,60",
    "id,route,towards,path\nr,1,Last,{usual}",
  )
  route = network.routes[0]
  names = path.words().list()
  var legs = List<Leg>()
  for at in 1..names.size {
    link = map.link_between(names[at - 1], names[at])
    legs.push(Leg { link, position: route.links.find(link) })
  }

  course = Course { legs }
  gaps(map, route, course, departs: 0, closures: []).flat_map(gap => {
    found = for_gap(map, network, course, gap)
    found.instructions.map(instruction => instruction.text()) + ["{found.last_metres} m"]
  })
}

test "the usual route needs no directions" { expect directions_by("A M N Z").is_empty() }

test "directions run from stop to stop, and leave out a plain bend" {
  expect directions_by("A M B D E F G N Z") == [
    "After 70 m, leave your route: turn LEFT into Hill Road.",
    "After 341 m, turn RIGHT to stay on Hill Road.",
    "After 100 m, go STRAIGHT ON into Top Road.",
    "After 100 m, turn RIGHT into Down Lane.",
    "After 300 m, turn LEFT into Main Street.",
    "60 m",
  ]
}

test "at a fork, the driver is told which side to keep to" {
  expect directions_by("A M B C E F G N Z")[1] == "After 100 m, keep LEFT into West Fork."
  expect directions_by("A M B K F G N Z")[1..3]
    == ["After 100 m, keep RIGHT into East Fork.", "After 289 m, bear RIGHT into Top Road."]
}

test "of several streets on the same side, the driver is told which to take" {
  crescent = "Crescent,C M K,,"
  expect directions_by("A M K F G N Z", streets_added: crescent)[0]
    .ends_with("turn LEFT into Crescent (3 streets lead that way: take the 3rd from the left).")
  expect directions_by("A M C E F G N Z", streets_added: crescent)[0]
    .ends_with("turn LEFT into Crescent (3 streets lead that way: take the 1st from the left).")
}

test "the middle of a fork isn't passed in silence, if another street is straight on too" {
  expect directions_by("A M B D E F G N Z", streets_added: "Back Lane,B X,,")[1].ends_with(
    "go STRAIGHT ON to stay on Hill Road (2 streets lead that way: take the 1st from the left)."
  )
}

test "a hairpin is called sharp" {
  expect directions_by("A M B K F E D B M N Z")[2] == "After 289 m, turn sharp LEFT into Hill Road."
  expect directions_by("A M B D E F K B M N Z")[2]
    == "After 100 m, turn sharp RIGHT into East Fork."
}

test "the driver is told not to take the route's usual turn" {
  expect directions_by("A M N Z", usual: "A 1@0 M B K F G N 3@5 Z")
    == ["After 70 m, leave your route: go STRAIGHT ON to stay on Main Street.", "360 m"]
}

test Action.text {
  :go(:straight)      => "go STRAIGHT ON"
  :go(:bear(:left))   => "bear LEFT"
  :go(:bear(:right))  => "bear RIGHT"
  :go(:turn(:left))   => "turn LEFT"
  :go(:turn(:right))  => "turn RIGHT"
  :go(:sharp(:left))  => "turn sharp LEFT"
  :go(:sharp(:right)) => "turn sharp RIGHT"
  :go(:back)          => "turn round as usual"
  :keep(:left)        => "keep LEFT"
  :keep(:right)       => "keep RIGHT"
}

// A street from the middle of a small grid, where many lie on the same heading.
type Offset = Int where -2 <= it <= 2
data Arm { east: Offset, north: Offset, is_high_street: Bool }

fn Arm.runs_along(self, other: Arm) -> Bool {
  @is_high_street == other.is_high_street
    and @east * other.north == @north * other.east
    and @east * other.east + @north * other.north > 0
}

test "no two ways out of a junction get the same words, or else the map is refused" (
  drawn: [Arm; 4],
) {
  arms = drawn.filter(arm => (arm.east, arm.north) != (0, 0))
  var junctions = "junction,east,north\nIn,1,-300\nHub,0,0\n"
  var rows = "street,junctions,one_way,height_limit\nWay In,In Hub,,\n"
  for at, arm in arms {
    junctions.add("J{at},{100 * arm.east},{100 * arm.north}\n")
    rows.add("{if arm.is_high_street { "High Street" } else { "Low Road" }},Hub J{at},,\n")
  }

  map = streets.load(junctions, rows, "from,via,to") catch _ {
    expect any at in 0..arms.size { arms[..at].any(other => other.runs_along(arms[at])) }
    return
  }

  way_in = map.link_between("In", "Hub")
  words = map.junctions[map.links[way_in].to].exits.map(link => {
    instruction_at(map, Leg { link: way_in, position: 0 }, Leg { link, position: none }, 0, none)
      ?.text()
  })

  expect words.all(one => words.count(other => other == one) == 1)
}
