// Random towns, described in their own terms and written out as the program's files. Each starts as
// a grid of 200 m blocks. Most then have their junctions moved about, lose some streets and gain
// diagonal ones, which gives them bends, forks and sharp turns.
//
// A block has one stop each way, halfway along it, which every line that calls there shares. The
// timetable allows a minute for each block.
import random
import ./closure_file
import ./depots { Files }

const size = 5

pub data Spot { x: Int, y: Int }
pub data Block { from: Spot, to: Spot }
pub data Street { name: Text, blocks: List<Block> }  // its blocks in order, one way along it

// `stops` has indexes of blocks
pub data Line { number: Int, towards: Text, blocks: List<Block>, stops: List<Int> }
pub data Job { duty: Int, line: Int, is_tall: Bool, departs: Int }  // in minutes

// `ends` is the two cells that say which part of the street is closed. Times are in minutes.
pub data Works {
  street: Text,
  ends: Text,
  blocks: List<Block>,
  from: Int?,
  until: Int?,
  added: Int? = none,
  removed: Int? = none,
}

pub data Town {
  seed: u32,
  opens: Int,                             // the minute at which its buses and its works begin
  places: Map<Spot, (Int, Int)> = Map(),  // in metres east and north
  streets: List<Street> = [],
  blocks_from: Map<Spot, List<Block>> = Map(),
  lines: List<Line> = [],
  jobs: List<Job> = [],
  works: List<Works> = [],
  no_entry: Set<Block> = Set(),
  low: Set<Block> = Set(),
  banned: Set<(Block, Block)> = Set(),
}

pub fn Block.reversed(self) -> Block { Block { from: @to, to: @from } }

pub fn Line.title(self) -> Text { "{@number} to {@towards}" }

// How many different stops the line has.
pub fn Line.stop_count(self) -> Int { Set.of(@stops.map(at => @blocks[at])).size }

// Works shut a spot if they go on from it in two directions or more.
pub fn Works.shuts(self, spot: Spot) -> Bool { @blocks.count(block => block.from == spot) >= 2 }

pub fn Works.is_in_force(self, from_second: Int, to_second: Int) -> Bool {
  not (@from is some(start) and to_second < start * 60)
    and not (@until is some(end) and end * 60 <= from_second)
}

pub fn Works.is_listed_at(self, minute: Int) -> Bool {
  (@added else 0) <= minute < (@removed else (48 * 60))
}

pub fn Spot.name(self) -> Text { "J{@x}{@y}" }

fn all_spots() -> List<Spot> {
  List.filled_by(size * size, at => Spot { x: at % size, y: at / size })
}

pub fn Town.all_blocks(self) -> List<Block> { all_spots().flat_map(spot => @blocks_from[spot]) }

pub fn Town.street_of(self, block: Block) -> read Street {
  @streets.first_where(street => street.blocks.has(block) or street.blocks.has(block.reversed()))
    else panic("each block is in a street")
}

pub fn Town.span(self, block: Block) -> (Int, Int) {
  (from, to) = (@places[block.from], @places[block.to])
  (to.0 - from.0, to.1 - from.1)
}

pub fn Town.metres(self, block: Block) -> Int {
  (east, north) = @span(block)
  F64(east * east + north * north).sqrt().round().to_int() else panic("a block is short")
}

pub fn Town.stop_metres(self, block: Block) -> Int { @metres(block) / 2 }

pub fn Town.is_closed(self, block: Block, from_second: Int, to_second: Int) -> Bool {
  @works.any(works => works.is_in_force(from_second, to_second) and works.blocks.has(block))
}

pub fn Town.is_shut(self, spot: Spot, from_second: Int, to_second: Int) -> Bool {
  @works.any(works => works.is_in_force(from_second, to_second) and works.shuts(spot))
}

// The second at which a job is due at each junction of its line, at an even speed between stops.
pub fn Town.timetable(self, job: Job) -> List<Int> {
  line = @lines[job.line]
  var times: List<Int> = [job.departs * 60]
  for at in 1..line.blocks.size {
    before = line.stops.last_where(stop => stop < at) else panic("a line starts at a stop")
    after = line.stops.first_where(stop => stop >= at) else panic("a line ends at a stop")
    driven =
      line.blocks[before..at].sum(block => @metres(block)) - @stop_metres(line.blocks[before])
    to_go = line.blocks[at..after].sum(block => @metres(block)) + @stop_metres(line.blocks[after])
    times.push((job.departs + before) * 60 + (after - before) * 60 * driven / (driven + to_go))
  }

  times + [(job.departs + line.blocks.size - 1) * 60]
}

// How many degrees a bus turns to the left, which is negative to the right.
pub fn Town.angle(self, from: Block, to: Block) -> F64 {
  (a, b) = (@span(from), @span(to))
  degrees = F64(a.0 * b.1 - a.1 * b.0).atan2(F64(a.0 * b.0 + a.1 * b.1)).to_degrees()
  (degrees * 1e6).round() / 1e6
}

// What a driver would call a turn through this angle.
pub fn words_for(angle: F64) -> Text {
  side = if angle > 0.0 { "LEFT" } else { "RIGHT" }
  if angle.abs() < 19.983107 { return "go STRAIGHT ON" }  // That's 4 across for 11 ahead.
  if angle.abs() < 45.0 { return "bear {side}" }
  if angle.abs() <= 135.0 { return "turn {side}" }
  if angle.abs() < 180.0 { "turn sharp {side}" } else { "turn round" }
}

pub fn Town.may_drive(self, job: Job, from: Block, to: Block) -> Bool {
  from.to == to.from
    and @angle(from, to).abs() <= 150.0
    and not @banned.has((from, to))
    and not @no_entry.has(to)
    and not (job.is_tall and @low.has(to))
}

fn pick(edit rng: random.Rng, blocks: [Block]) -> Block { blocks[rng.below(blocks.size)] }

fn Town.add_street(edit self, name: Str, is_on_it: fn(Spot) -> Bool) {
  spots = all_spots().filter(is_on_it)
  blocks = List.filled_by(spots.size - 1, at => Block { from: spots[at], to: spots[at + 1] })
  for block in blocks {
    @blocks_from.get_or_insert(block.from, []).push(block)
    @blocks_from.get_or_insert(block.to, []).push(block.reversed())
  }

  @streets.push(Street { name, blocks })
}

fn Town.lay_out(edit self, edit rng: random.Rng) {
  is_square = rng.below(4) == 0
  shift = if is_square { 0 } else { 30 * rng.below(4) }
  for spot in all_spots() {
    @places[spot] =
      (spot.x * 200 + rng.below(2 * shift + 1), spot.y * 200 + rng.below(2 * shift + 1))
  }

  for n in 0..size {
    @add_street("Row {n}", spot => spot.y == n)
    if is_square or n == 0 or n == size - 1 or rng.below(3) > 0 {
      @add_street("Column {n}", spot => spot.x == n)
    }

    if is_square { continue }
    if rng.below(3) == 0 { @add_street("Rise {n}", spot => spot.x - spot.y == n - 2) }
    if rng.below(3) == 0 { @add_street("Fall {n}", spot => spot.x + spot.y == n + 2) }
  }
}

// A line wanders, so it may cross itself or turn round. It likes blocks that are already driven,
// so lines share stops, and call at some twice.
fn Town.add_line(edit self, edit rng: random.Rng, number: Int, towards: Str) {
  others = @lines.flat_map(line => line.blocks)
  starts = if others.is_empty() or rng.below(2) == 0 { @all_blocks() } else { others }
  var blocks: List<Block> = [pick(edit rng, starts)], stops: List<Int> = [0]
  last = 3 + rng.below(12)
  for at in 1..=last {
    back = blocks[at - 1].reversed()
    onward = @blocks_from[back.from].filter(next => next != back)
    driven = onward.filter(next => blocks.has(next) or others.has(next))
    ways = if driven.is_empty() or rng.below(2) == 0 { onward } else { driven }
    blocks.push(if rng.below(25) == 0 { back } else { pick(edit rng, ways) })
    if at == last or rng.below(3) > 0 { stops.push(at) }
  }

  line = Line { number, towards, blocks, stops }
  @lines.push(if rng.below(3) == 0 { @as_circle(edit rng, line) } else { line })
}

// A line that begins like this one, and then comes back to its first stop, perhaps to go round
// again. It has few stops on the way, or none.
fn Town.as_circle(self, edit rng: random.Rng, line: Line) -> Line {
  var ways: List<List<Block>> = [line.blocks.first_items(2 + rng.below(4))], tried = Set<Block>()
  while ways[0].last() != line.blocks[0] {
    way = ways.remove(0)
    back = way[way.size - 1].reversed()
    for next in @blocks_from[back.from] {
      if next != back and tried.add(next) { ways.push(way + [next]) }
    }
  }

  lap = ways[0].size - 1
  var blocks = copy ways[0], stops = List<Int>()
  for at in 0..=lap {
    if at == 0 or at == lap or rng.below(3) == 0 { stops.push(at) }
  }

  if lap <= 7 and rng.below(3) == 0 {
    blocks.extend(ways[0][1..])
    stops.append(stops[1..].map(at => lap + at))
  }

  Line { ..line, blocks, stops }
}

// A dispatcher names a place on a street by its junction, or by any other street that meets there.
fn Town.name_end(self, edit rng: random.Rng, street: Street, spot: Spot) -> Text {
  side_streets =
    @blocks_from[spot].map(block => @street_of(block).name).filter(name => name != street.name)
  if side_streets.is_empty() or rng.below(3) == 0 { return spot.name() }
  as_typed(edit rng, side_streets[rng.below(side_streets.size)])
}

fn as_typed(edit rng: random.Rng, name: Str) -> Text {
  spaced = any_spacing(edit rng, name)
  match rng.below(4) {
    0 => spaced.lower_ascii()
    1 => spaced.upper_ascii()
    else => spaced
  }
}

// Half the time, this has a run of spaces between its words, and perhaps one at each end.
fn any_spacing(edit rng: random.Rng, text: Str) -> Text {
  if rng.below(2) == 0 { return text }
  words = text.words().list().join(spaces(edit rng, at_least: 1))
  spaces(edit rng, at_least: 0) + words + spaces(edit rng, at_least: 0)
}

fn spaces(edit rng: random.Rng, at_least: Size) -> Text {
  kinds = [
    " ",
    " ",
    "\u{a0}",
    "\u{2003}",
    "\u{2009}",
    "\u{200b}",
    "\u{202f}",
    "\u{3000}",
    "\u{feff}",
  ]
  List.filled_by(at_least + rng.below(3), _ => kinds[rng.below(kinds.size)]).join("")
}

// Closes one block of a street, a longer stretch or all of it.
fn Town.random_works(self, edit rng: random.Rng, all_day: Bool) -> Works {
  street = @streets[rng.below(@streets.size)]
  var blocks = street.blocks, ends = "{any_spacing(edit rng, "")},{any_spacing(edit rng, "")}"
  if rng.below(10) > 0 {
    first = rng.below(blocks.size)
    count = if rng.below(2) == 0 { 1 } else { 1 + rng.below(blocks.size - first) }
    blocks = street.blocks[first..first + count]
    one = @name_end(edit rng, street, blocks[0].from)
    other = @name_end(edit rng, street, blocks[count - 1].to)
    spots = [blocks[0].from.name()] + blocks.map(block => block.to.name())
    ends = match rng.below(6) {
      0 => "{any_spacing(edit rng, spots.join(" "))},"
      1 => "{any_spacing(edit rng, spots.reversed().join(" "))},"
      2 | 3 => "{one},{other}"
      else => "{other},{one}"
    }
  }

  start = @opens + rng.below(40)
  Works {
    street: as_typed(edit rng, street.name),
    ends,
    blocks: blocks + blocks.map(block => block.reversed()),
    from: if all_day or rng.below(12) == 0 { none } else { start },
    until: if all_day or rng.below(12) == 0 { none } else { start + 1 + rng.below(12) },
  }
}

// A town with three duties of three trips, whose works come and go unless they're `closed_all_day`.
// With the same seed, `has_updates` and `is_busy` only add to the same town.
pub fn generate(
  seed: u32,
  closed_all_day: Bool = false,
  has_updates: Bool = false,
  is_busy: Bool = false,
) -> Town {
  var town = plain_town(seed, closed_all_day)
  if has_updates { town.add_updates() }
  if is_busy { town.add_extra_buses() }
  town
}

fn plain_town(seed: u32, closed_all_day: Bool) -> Town {
  // Half the towns run through midnight, where the depot's times and a passenger's part.
  var town = Town { seed, opens: if seed % 2 == 0 { 0 } else { 23 * 60 + 50 } }
  var rng = random.new(seed)
  town.lay_out(edit rng)
  for (number, towards) in [(7, "Town"), (7, "Park"), (12, "Town")] {
    town.add_line(edit rng, number, towards)
  }

  // Layovers are short, so that delays outlast them.
  for duty in 0..3 {
    var departs = town.opens + rng.below(10)
    for _ in 0..3 {
      line = rng.below(3)
      town.jobs.push(Job { duty, line, is_tall: rng.below(2) == 0, departs })
      departs += town.lines[line].blocks.size - 1 + max(rng.below(4) - 1, 0)
    }
  }

  for _ in 0..=rng.below(if rng.below(4) == 0 { 40 } else { 10 }) {
    town.works.push(town.random_works(edit rng, closed_all_day))
  }

  // The restrictions go wherever no line runs.
  driven = town.lines.flat_map(line => line.blocks)
  for block in town.all_blocks() {
    if not driven.has(block) and not town.no_entry.has(block.reversed()) and rng.below(10) == 0 {
      town.no_entry.add(block)
    }

    if not driven.has(block) and not driven.has(block.reversed()) and rng.below(10) == 0 {
      town.low.extend([block, block.reversed()])
    }

    for next in town.blocks_from[block.to] {
      is_driven = any at in 1..driven.size { driven[at - 1] == block and driven[at] == next }
      if not is_driven and rng.below(8) == 0 { town.banned.add((block, next)) }
    }
  }

  town
}

// Has the works added, removed and altered while the buses run.
fn Town.add_updates(edit self) {
  var rng = random.new(~@seed)

  // There are few times to choose from, so that one update often has several rows.
  times = List.filled_by(4, _ => @opens + rng.below(25))
  var altered = List<Works>()
  for edit works in @works {
    (one, other) = (times[rng.below(4)], times[rng.below(4)])
    if rng.below(3) > 0 { works.added = one }
    if other <= (works.added else 0) or rng.below(3) == 0 { continue }

    works.removed = other
    if works.until is some(end) and rng.below(2) == 0 {
      altered.push(Works { ..works, until: end + 1 + rng.below(3), added: other, removed: none })
    }
  }

  @works.append(altered)
}

// Adds enough buses for long lists on the notices. Each makes one trip, most on the first line.
fn Town.add_extra_buses(edit self) {
  var rng = random.new(@seed +% 1)
  for duty in 3..40 {
    line = max(rng.below(6) - 3, 0)
    is_tall = rng.below(4) == 0
    @jobs.push(Job { duty, line, is_tall, departs: @opens + rng.below(45) })
  }
}

// The town with just the works that are listed at this minute.
pub fn Town.listed_at(self, minute: Int) -> Town {
  Town { ..self, works: @works.filter(works => works.is_listed_at(minute)) }
}

// The town as its closures file stood at this minute.
pub fn Town.known_at(self, minute: Int) -> Town {
  var town = copy self
  town.works.retain(works => not (works.added is some(time) and time > minute))
  for edit works in town.works {
    if works.removed is some(time) and time > minute { works.removed = none }
  }

  town
}

// The minutes of the town's updates, in order.
pub fn Town.updates(self) -> List<Int> {
  Set.of(@works.filter_map(works => works.added) + @works.filter_map(works => works.removed))
    .keys()
    .sorted()
}

pub fn time_text(minutes: Int) -> Text {
  "{(minutes / 60).zero_pad(2)}:{(minutes % 60).zero_pad(2)}"
}

pub fn Block.stop_code(self) -> Text { "{@from.name()}-{@to.name()}" }

pub fn Town.files(self) -> Files {
  var files = Files {
    junctions: "junction,east,north\n",
    streets: "street,junctions,one_way,height_limit\n",
    banned_turns: "from,via,to\n",
    stops: "stop,name,from,to,metres\n",
    routes: "id,route,towards,path\n",
    buses: "bus,height\ntall,4.4\nshort,3\n",
    trips: "duty,driver,bus,route_id,departs\n",
  }

  for spot, (east, north) in @places { files.junctions.add("{spot.name()},{east},{north}\n") }

  // Each row of streets.csv is as long as its restrictions allow, and is spaced in its own way.
  var rng = random.new(@seed)
  for street in @streets {
    for stretch in street.blocks.chunks_by(
      block => (@no_entry.has(block), @no_entry.has(block.reversed()), @low.has(block))
    ) {
      first = stretch[0]
      var spots = [first.from.name()] + stretch.map(block => block.to.name())
      if @no_entry.has(first) { spots.reverse() }
      one_way = if @no_entry.has(first) or @no_entry.has(first.reversed()) { "yes" } else { "no" }
      limit = if @low.has(first) { "4" } else { "" }
      files.streets.add(
        "{any_spacing(edit rng, street.name)},{spots.join(" ")},{one_way},{limit}\n"
      )
    }
  }

  for (block, next) in @banned {
    if @no_entry.has(block) or @no_entry.has(next) { continue }
    files.banned_turns.add("{block.from.name()},{block.to.name()},{next.to.name()}\n")
  }

  for block in @all_blocks() {
    if @no_entry.has(block) { continue }
    ends = "{block.from.name()},{block.to.name()}"
    files.stops.add("{block.stop_code()},Stop,{ends},{@stop_metres(block)}\n")
  }

  for id, line in @lines {
    files.routes.add("{id},{line.number},{line.towards},{line.blocks[0].from.name()}")
    for at, block in line.blocks {
      if line.stops.has(at) { files.routes.add(" {block.stop_code()}@{at}") }
      files.routes.add(" {block.to.name()}")
    }

    files.routes.add("\n")
  }

  for job in @jobs {
    bus = if job.is_tall { "tall" } else { "short" }
    files.trips.add("{job.duty},Driver,{bus},{job.line},{time_text(job.departs)}\n")
  }

  files
}

pub fn Town.closures_file(self) -> Text {
  rows = List.filled_by(@works.size, row => {
    works = @works[row]
    times =
      [works.from, works.until, works.added, works.removed].map(time => time.map(time_text) else "")
    "{works.street},{works.ends},{times.join(",")},works {row}\n"
  })

  "street,between,and,from,until,added,removed,reason\n" + rows.join("")
}

test "each town is accepted, and each closure shuts just what was meant" (seed: u32) {
  town = generate(seed)
  map = depots.load(town.files()).map
  expect map.links.size == town.all_blocks().size - town.no_entry.size
  for block in town.all_blocks().filter(block => not town.no_entry.has(block)) {
    link = map.links[map.link_between(block.from.name(), block.to.name())]
    expect link.street == town.street_of(block).name
  }

  closed = closure_file.load(map, "", town.closures_file())
  expect closed.size == town.works.size
  for at, works in town.works {
    open_to_traffic = works.blocks.filter(block => not town.no_entry.has(block))
    expect Set.of(closed[at].links.keys())
      == Set.of(open_to_traffic.map(block => map.link_between(block.from.name(), block.to.name())))
    expect Set.of(closed[at].junctions.map(id => map.junctions[id].name))
      == Set.of(all_spots().filter(spot => works.shuts(spot)).map(spot => spot.name()))
  }
}

test "the closures are given in every way that a dispatcher may" {
  works = List.filled_by(20, seed => generate(u32(seed))).flat_map(town => town.works)
  expect works.any(one => one.ends == ",") and works.any(one => one.ends.count("J") == 2)
  expect works.any(
    one => one.ends.contains("Row") and not one.ends.has('J') and one.blocks.size >= 6
  )
  expect works.any(one => one.street.contains("  "))
    and works.any(one => one.ends.contains("\u{a0}"))
  expect works.any(one => one.ends.count("J") > 3)
  expect works.any(one => one.from is none) and works.any(one => one.until is none)
}

test "some lines are circles, with one stop or several, and some go round twice" {
  lines = List.filled_by(40, seed => generate(u32(seed))).flat_map(town => town.lines)
  circles = lines.filter(line => line.blocks.first() == line.blocks.last())
  expect circles.any(line => line.stop_count() == 1) and circles.any(line => line.stop_count() > 2)
  expect circles.any(line => line.stop_count() > 1 and line.stops.size > 2 * line.stop_count())
}
