// Random towns, described in their own terms and written out as the program's files. Each starts as
// a grid of 200 m blocks. Most then have their junctions moved about, lose some streets and gain
// diagonal ones, which gives them bends, forks and sharp turns.
//
// A block has one stop each way, halfway along it, which every line that calls there shares. The
// timetable allows a minute for each block.
import random
import ./closures
import ./depots { Files }

const size = 5

pub data Spot { x: Int, y: Int }
pub data Block { from: Spot, to: Spot }
pub data Street { name: Text, blocks: List<Block> }  // its blocks in order, one way along it

// `stops` has indexes of blocks
pub data Line { number: Int, towards: Text, blocks: List<Block>, stops: List<Int> }
pub data Job { duty: Int, line: Int, is_tall: Bool, departs: Int }  // in minutes
pub data Works { block: Block, from: Int, until: Int }              // in minutes

pub data Town {
  places: Map<Spot, (Int, Int)> = Map(),  // in metres east and north
  streets: List<Street> = [],
  blocks_from: Map<Spot, List<Block>> = Map(),
  lines: List<Line> = [],
  jobs: List<Job> = [],
  works: List<Works> = [],
  no_entry: Set<Block> = Set(),
  low: Set<Block> = Set(),
  banned: Set<(Block, Block)> = Set(),
}

pub fn Block.reversed(self) -> Block { Block { from: @to, to: @from } }

pub fn Spot.name(self) -> Text { "J{@x}{@y}" }

fn all_spots() -> List<Spot> {
  List.filled_by(size * size, at => Spot { x: at % size, y: at / size })
}

pub fn Town.all_blocks(self) -> List<Block> { all_spots().flat_map(spot => @blocks_from[spot]) }

pub fn Town.street_of(self, block: Block) -> read Street {
  @streets.first_where(street => street.blocks.has(block) or street.blocks.has(block.reversed()))
    else panic("each block is in a street")
}

pub fn Town.span(self, block: Block) -> (Int, Int) {
  (from, to) = (@places[block.from], @places[block.to])
  (to.0 - from.0, to.1 - from.1)
}

pub fn Town.metres(self, block: Block) -> Int {
  (east, north) = @span(block)
  F64(east * east + north * north).sqrt().round().to_int() else panic("a block is short")
}

pub fn Town.stop_metres(self, block: Block) -> Int { @metres(block) / 2 }

fn pick(edit rng: random.Rng, blocks: [Block]) -> Block { blocks[rng.below(blocks.size)] }

fn Town.add_street(edit self, name: Str, is_on_it: fn(Spot) -> Bool) {
  spots = all_spots().filter(is_on_it)
  blocks = List.filled_by(spots.size - 1, at => Block { from: spots[at], to: spots[at + 1] })
  for block in blocks {
    @blocks_from.get_or_insert(block.from, []).push(block)
    @blocks_from.get_or_insert(block.to, []).push(block.reversed())
  }

  @streets.push(Street { name, blocks })
}

fn Town.lay_out(edit self, edit rng: random.Rng) {
  is_square = rng.below(4) == 0
  shift = if is_square { 0 } else { 30 * rng.below(4) }
  for spot in all_spots() {
    @places[spot] =
      (spot.x * 200 + rng.below(2 * shift + 1), spot.y * 200 + rng.below(2 * shift + 1))
  }

  for n in 0..size {
    @add_street("Row {n}", spot => spot.y == n)
    if is_square or n == 0 or n == size - 1 or rng.below(3) > 0 {
      @add_street("Column {n}", spot => spot.x == n)
    }

    if is_square { continue }
    if rng.below(3) == 0 { @add_street("Rise {n}", spot => spot.x - spot.y == n - 2) }
    if rng.below(3) == 0 { @add_street("Fall {n}", spot => spot.x + spot.y == n + 2) }
  }
}

// A line wanders, so it may cross itself or turn round. It likes blocks that are already driven,
// so lines share stops, and call at some twice.
fn Town.add_line(edit self, edit rng: random.Rng, number: Int, towards: Str) {
  others = @lines.flat_map(line => line.blocks)
  starts = if others.is_empty() or rng.below(2) == 0 { @all_blocks() } else { others }
  var blocks: List<Block> = [pick(edit rng, starts)], stops: List<Int> = [0]
  last = 3 + rng.below(12)
  for at in 1..=last {
    back = blocks[at - 1].reversed()
    onward = @blocks_from[back.from].filter(next => next != back)
    driven = onward.filter(next => blocks.has(next) or others.has(next))
    ways = if driven.is_empty() or rng.below(2) == 0 { onward } else { driven }
    blocks.push(if rng.below(25) == 0 { back } else { pick(edit rng, ways) })
    if at == last or rng.below(3) > 0 { stops.push(at) }
  }

  @lines.push(Line { number, towards, blocks, stops })
}

pub fn generate(seed: u32, closed_all_day: Bool) -> Town {
  var rng = random.new(seed), town = Town {}
  town.lay_out(edit rng)
  for (number, towards) in [(7, "Town"), (7, "Park"), (12, "Town")] {
    town.add_line(edit rng, number, towards)
  }

  // Layovers are short, so that delays outlast them.
  for duty in 0..3 {
    var departs = rng.below(10)
    for _ in 0..3 {
      line = rng.below(3)
      town.jobs.push(Job { duty, line, is_tall: rng.below(2) == 0, departs })
      departs += town.lines[line].blocks.size - 1 + max(rng.below(4) - 1, 0)
    }
  }

  blocks = town.all_blocks()
  for _ in 0..=rng.below(if rng.below(4) == 0 { 50 } else { 10 }) {
    from = if closed_all_day { 0 } else { rng.below(40) }
    until = if closed_all_day { 1000 } else { from + 1 + rng.below(12) }
    town.works.push(Works { block: pick(edit rng, blocks), from, until })
  }

  // The restrictions go wherever no line runs.
  driven = town.lines.flat_map(line => line.blocks)
  for block in blocks {
    if not driven.has(block) and not town.no_entry.has(block.reversed()) and rng.below(10) == 0 {
      town.no_entry.add(block)
    }

    if not driven.has(block) and not driven.has(block.reversed()) and rng.below(10) == 0 {
      town.low.extend([block, block.reversed()])
    }

    for next in town.blocks_from[block.to] {
      is_driven = any at in 1..driven.size { driven[at - 1] == block and driven[at] == next }
      if not is_driven and rng.below(8) == 0 { town.banned.add((block, next)) }
    }
  }

  town
}

pub fn time_text(minutes: Int) -> Text {
  "{(minutes / 60).zero_pad(2)}:{(minutes % 60).zero_pad(2)}"
}

pub fn Block.stop_code(self) -> Text { "{@from.name()}-{@to.name()}" }

pub fn Town.files(self) -> Files {
  var files = Files {
    junctions: "junction,east,north\n",
    streets: "street,junctions,one_way,height_limit\n",
    banned_turns: "from,via,to\n",
    stops: "stop,name,from,to,metres\n",
    routes: "id,route,towards,path\n",
    buses: "bus,height\ntall,4.4\nshort,3\n",
    trips: "duty,driver,bus,route_id,departs\n",
  }

  for spot, (east, north) in @places { files.junctions.add("{spot.name()},{east},{north}\n") }

  for street in @streets {
    for piece in street.blocks {
      block = if @no_entry.has(piece) { piece.reversed() } else { piece }
      one_way = if @no_entry.has(block.reversed()) { "yes" } else { "no" }
      limit = if @low.has(block) { "4" } else { "" }
      files.streets.add("{street.name},{block.from.name()} {block.to.name()},{one_way},{limit}\n")
    }
  }

  for (block, next) in @banned {
    if @no_entry.has(block) or @no_entry.has(next) { continue }
    files.banned_turns.add("{block.from.name()},{block.to.name()},{next.to.name()}\n")
  }

  for block in @all_blocks() {
    if @no_entry.has(block) { continue }
    ends = "{block.from.name()},{block.to.name()}"
    files.stops.add("{block.stop_code()},Stop,{ends},{@stop_metres(block)}\n")
  }

  for id, line in @lines {
    files.routes.add("{id},{line.number},{line.towards},{line.blocks[0].from.name()}")
    for at, block in line.blocks {
      if line.stops.has(at) { files.routes.add(" {block.stop_code()}@{at}") }
      files.routes.add(" {block.to.name()}")
    }

    files.routes.add("\n")
  }

  for job in @jobs {
    bus = if job.is_tall { "tall" } else { "short" }
    files.trips.add("{job.duty},Driver,{bus},{job.line},{time_text(job.departs)}\n")
  }

  files
}

pub fn Town.closures_file(self) -> Text {
  rows = @works.map(works => {
    ends = "{works.block.from.name()},{works.block.to.name()}"
    street = @street_of(works.block).name
    "{street},{ends},{time_text(works.from)},{time_text(works.until)},\n"
  })

  "street,between,and,from,until,reason\n" + rows.join("")
}

test "every generated town is one that the program accepts" (seed: u32) {
  town = generate(seed, false)
  depot = depots.load(town.files())
  expect depot.map.links.size == town.all_blocks().size - town.no_entry.size
  expect closures.load(depot.map, "", town.closures_file()).size == town.works.size
}
