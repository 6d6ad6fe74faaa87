// Places on a flat map, and the turns between them. It's all in whole numbers, so that left and
// right never depend on rounding.

// Metres east or north of the map's origin. The range covers any national grid.
pub type Coordinate = Int where -20_000_000 <= it <= 20_000_000
pub data Point { east: Coordinate, north: Coordinate }

type Span = Int where -40_000_000 <= it <= 40_000_000

// The way from one point to another.
pub data Heading { east: Span, north: Span }

pub fn Point.heading_to(self, other: Point) -> Heading {
  Heading { east: other.east - @east, north: other.north - @north }
}

pub fn Point.squared_metres_to(self, other: Point) -> Size {
  heading = @heading_to(other)
  heading.east * heading.east + heading.north * heading.north
}

// The straight distance, to the nearest metre.
pub fn Point.metres_to(self, other: Point) -> Size {
  ((4 * @squared_metres_to(other)).isqrt() + 1) / 2
}

// The point that's `metres` along the straight line to another one.
pub fn Point.towards(self, other: Point, metres: Size) -> Point {
  require self != other and metres <= @metres_to(other)

  length = @metres_to(other)
  heading = @heading_to(other)
  Point {
    east: @east + heading.east * metres / length,
    north: @north + heading.north * metres / length,
  }
}

pub type Side = left | right

// How a driver gets from one heading to the next.
pub type Turn =
  | straight    // under 20 degrees
  | bear(Side)  // under 45 degrees
  | turn(Side)  // up to 135 degrees
  | sharp(Side)
  | back  // the way that the bus came

// Positive if `other` points to the left of this heading, and negative if to the right.
pub fn Heading.leftward(self, other: Heading) -> Int { @east * other.north - @north * other.east }

pub fn Heading.is_same_way_as(self, other: Heading) -> Bool {
  @leftward(other) == 0 and @turn_to(other) is :straight
}

// The turn is of more than 150 degrees, so its cosine is negative, and has a square above 3/4.
pub spec fn is_u_turn(from: Heading, to: Heading) -> Bool {
  forward = from.east * to.east + from.north * to.north
  squared_lengths =
    (from.east * from.east + from.north * from.north) * (to.east * to.east + to.north * to.north)
  forward < 0 and 4 * forward * forward > 3 * squared_lengths
}

pub fn Heading.doubles_back_into(self, next: Heading) -> Bool {
  claim result == is_u_turn(self, next)

  // It's within 30 degrees of straight back, and the square of that angle's tangent is 1/3.
  backward = i128(-(@east * next.east + @north * next.north))
  sideways = i128(@leftward(next))
  backward > 0 and 3 * sideways * sideways < backward * backward
}

pub fn Heading.turn_to(self, next: Heading) -> Turn {
  // Heading north, a driver is only ever told to go left for a street that leads west, and right
  // for one that leads east.
  claim if @east == 0 and @north > 0 and result.side() is some(side) {
    if side is :left { next.east < 0 } else { next.east > 0 }
  }

  // On any heading, the side that's named is the side that the next street lies on.
  claim if result.side() is some(side) {
    if side is :left { @leftward(next) > 0 } else { @leftward(next) < 0 }
  }

  // A street that's straight on lies within 20 degrees of ahead, so no real turn is passed over.
  claim if result is :straight {
    11 * @leftward(next).abs() <= 4 * (@east * next.east + @north * next.north)
  }

  forward = @east * next.east + @north * next.north
  leftward = @leftward(next)
  if leftward == 0 {
    return if forward < 0 { :back } else { :straight }
  }

  side: Side = if leftward > 0 { :left } else { :right }
  sideways = leftward.abs()
  if 11 * sideways < 4 * forward { return :straight }  // 4/11 is the tangent of 20 degrees.
  if sideways < forward { return :bear(side) }
  if sideways < -forward { :sharp(side) } else { :turn(side) }
}

pub fn Turn.side(self) -> Side? {
  match self {
    :bear(side) | :turn(side) | :sharp(side) => side
    :straight | :back => none
  }
}

// The nearest of the eight points of the compass.
pub fn Heading.compass_point(self) -> Text {
  // 5/12 is about the tangent of 22.5 degrees.
  north_south = if @north < 0 { "south" } else { "north" }
  east_west = if @east < 0 { "west" } else { "east" }
  if 12 * @east.abs() <= 5 * @north.abs() { return north_south }
  if 12 * @north.abs() <= 5 * @east.abs() { return east_west }
  "{north_south}-{east_west}"
}
