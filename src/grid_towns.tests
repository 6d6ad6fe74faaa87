// Random towns on a grid, described in their own terms and written out as the program's files.
// Blocks are 200 m long, a stop stands halfway along one, and the timetable allows a minute each.
import random
import ./closures
import ./depots { Files }

const size = 5

pub data Spot { x: Int, y: Int }
pub data Block { from: Spot, to: Spot }
pub data Line { blocks: List<Block>, stops: List<Int> }  // `stops` has indexes of blocks
pub data Job { line: Int, is_tall: Bool, departs: Int }  // in minutes
pub data Works { block: Block, from: Int, until: Int }   // in minutes

pub data Town {
  lines: List<Line> = [],
  jobs: List<Job> = [],
  works: List<Works> = [],
  no_entry: Set<Block> = Set(),
  low: Set<Block> = Set(),
  banned: Set<(Block, Block)> = Set(),
}

pub fn Block.reversed(self) -> Block { Block { from: @to, to: @from } }

pub fn Block.direction(self) -> (Int, Int) { (@to.x - @from.x, @to.y - @from.y) }

pub fn Block.street(self) -> Text {
  if @from.y == @to.y { "Row{@from.y}" } else { "Column{@from.x}" }
}

pub fn Spot.name(self) -> Text { "J{@x}{@y}" }

pub fn block_from(from: Spot, direction: (Int, Int)) -> Block {
  Block { from, to: Spot { x: from.x + direction.0, y: from.y + direction.1 } }
}

pub fn blocks_from(spot: Spot) -> List<Block> {
  [(1, 0), (0, 1), (-1, 0), (0, -1)]
    .map(direction => block_from(spot, direction))
    .filter(block => 0 <= block.to.x < size and 0 <= block.to.y < size)
}

fn all_spots() -> List<Spot> {
  List.filled_by(size * size, at => Spot { x: at % size, y: at / size })
}

pub fn all_blocks() -> List<Block> { all_spots().flat_map(spot => blocks_from(spot)) }

fn pick(edit rng: random.Rng, blocks: [Block]) -> Block { blocks[rng.below(blocks.size)] }

// A line wanders, so it may cross itself or drive a block twice.
fn random_line(edit rng: random.Rng) -> Line {
  var blocks: List<Block> = [pick(edit rng, all_blocks())], stops: List<Int> = [0]
  last = 3 + rng.below(12)
  for at in 1..=last {
    previous = blocks[at - 1]
    blocks.push(
      pick(edit rng, blocks_from(previous.to).filter(next => next != previous.reversed()))
    )
    if at == last or rng.below(3) > 0 { stops.push(at) }
  }

  Line { blocks, stops }
}

pub fn generate(seed: u32, closed_all_day: Bool) -> Town {
  var rng = random.new(seed), town = Town {}
  for _ in 0..3 { town.lines.push(random_line(edit rng)) }
  for _ in 0..8 {
    town.jobs.push(Job { line: rng.below(3), is_tall: rng.below(2) == 0, departs: rng.below(20) })
  }

  for _ in 0..=rng.below(if rng.below(4) == 0 { 40 } else { 8 }) {
    from = if closed_all_day { 0 } else { rng.below(30) }
    until = if closed_all_day { 1000 } else { from + 1 + rng.below(12) }
    town.works.push(Works { block: pick(edit rng, all_blocks()), from, until })
  }

  // The restrictions go wherever no line runs.
  driven = town.lines.flat_map(line => line.blocks)
  for block in all_blocks() {
    if not driven.has(block) and not town.no_entry.has(block.reversed()) and rng.below(10) == 0 {
      town.no_entry.add(block)
    }

    if not driven.has(block) and not driven.has(block.reversed()) and rng.below(10) == 0 {
      town.low.extend([block, block.reversed()])
    }

    for next in blocks_from(block.to) {
      is_driven = any at in 1..driven.size { driven[at - 1] == block and driven[at] == next }
      if not is_driven and rng.below(8) == 0 { town.banned.add((block, next)) }
    }
  }

  town
}

pub fn time_text(minutes: Int) -> Text {
  "{(minutes / 60).zero_pad(2)}:{(minutes % 60).zero_pad(2)}"
}

// Each call has a stop of its own.
pub fn stop_code(line: Int, at: Int) -> Text { "{line}-{at}" }

pub fn Town.files(self) -> Files {
  var files = Files {
    junctions: "junction,east,north\n",
    streets: "street,junctions,one_way,height_limit\n",
    banned_turns: "from,via,to\n",
    stops: "stop,name,from,to,metres\n",
    routes: "id,route,towards,path\n",
    buses: "bus,height\ntall,4.4\nshort,3\n",
    trips: "duty,driver,bus,route_id,departs\n",
  }

  for spot in all_spots() {
    files.junctions.add("{spot.name()},{spot.x * 200},{spot.y * 200}\n")
  }

  for block in all_blocks() {
    is_one_way = @no_entry.has(block.reversed())
    if @no_entry.has(block) or (not is_one_way and block.direction() < (0, 0)) { continue }
    one_way = if is_one_way { "yes" } else { "no" }
    limit = if @low.has(block) { "4" } else { "" }
    files.streets.add("{block.street()},{block.from.name()} {block.to.name()},{one_way},{limit}\n")
  }

  for (block, next) in @banned {
    if @no_entry.has(block) or @no_entry.has(next) { continue }
    files.banned_turns.add("{block.from.name()},{block.to.name()},{next.to.name()}\n")
  }

  for number, line in @lines {
    files.routes.add("{number},{number},Town,{line.blocks[0].from.name()}")
    for at, block in line.blocks {
      if line.stops.has(at) {
        files.stops.add("{stop_code(number, at)},Stop,{block.from.name()},{block.to.name()},100\n")
        files.routes.add(" {stop_code(number, at)}@{at}")
      }

      files.routes.add(" {block.to.name()}")
    }

    files.routes.add("\n")
  }

  for number, job in @jobs {
    bus = if job.is_tall { "tall" } else { "short" }
    files.trips.add("{number},Driver,{bus},{job.line},{time_text(job.departs)}\n")
  }

  files
}

pub fn Town.closures_file(self) -> Text {
  rows = @works.map(works => {
    ends = "{works.block.from.name()},{works.block.to.name()}"
    "{works.block.street()},{ends},{time_text(works.from)},{time_text(works.until)},\n"
  })

  "street,between,and,from,until,reason\n" + rows.join("")
}

test "every generated town is one that the program accepts" (seed: u32) {
  town = generate(seed, false)
  depot = depots.load(town.files())
  expect depot.map.links.size == all_blocks().size - town.no_entry.size
  expect closures.load(depot.map, "", town.closures_file()).size == town.works.size
}
