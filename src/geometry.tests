fn heading(east: Span, north: Span) -> Heading { Heading { east, north } }

test "turns are named by their angle" {
  north = heading(0, 100)
  expect north.turn_to(heading(0, 5)) == :straight
  expect north.turn_to(heading(36, 100)) == :straight
  expect north.turn_to(heading(37, 100)) == :bear(:right)
  expect north.turn_to(heading(-99, 100)) == :bear(:left)
  expect north.turn_to(heading(-100, 100)) == :turn(:left)
  expect north.turn_to(heading(100, 0)) == :turn(:right)
  expect north.turn_to(heading(100, -100)) == :turn(:right)
  expect north.turn_to(heading(-99, -100)) == :sharp(:left)
  expect north.turn_to(heading(0, -1)) == :back
}

test "a U-turn is one of more than 150 degrees, to either side" {
  // The tangent of 30 degrees is 0.57735026...
  (north, side) = (heading(0, each(1, 40_000_000)), each(1, -1))
  expect north.doubles_back_into(heading(0, -1))
  expect north.doubles_back_into(heading(side * 23_094_010, -40_000_000))
  expect not north.doubles_back_into(heading(side * 23_094_011, -40_000_000))
  expect not north.doubles_back_into(heading(side, 100))
}

test "a turn is the same when the map is turned a quarter" (from: Heading, to: Heading) {
  expect heading(from.north, -from.east).turn_to(heading(to.north, -to.east)) == from.turn_to(to)
}

test "distances are to the nearest metre" {
  origin = Point { east: 0, north: 0 }
  expect origin.metres_to(Point { east: -300, north: 400 }) == 500
  expect origin.metres_to(Point { east: 1, north: 1 }) == 1
  expect origin.metres_to(Point { east: 2, north: 2 }) == 3
  expect origin.towards(Point { east: -300, north: 400 }, 100) == Point { east: -60, north: 80 }
}

test "the far end of any line is on the map" (from: Point, to: Point) {
  if from != to { expect from.towards(to, from.metres_to(to)) == to }
}

test "the points of the compass" {
  expect heading(10, 100).compass_point() == "north"
  expect heading(80, 100).compass_point() == "north-east"
  expect heading(100, -30).compass_point() == "east"
  expect heading(-50, -100).compass_point() == "south-west"
  expect heading(-100, 0).compass_point() == "west"
}
