// Slow searches that try every way, to check that the program takes the best course.
import ../closure_file
import ../depots
import ../detours { Extent, Problem, Schedule }
import ../grid_towns { Block, Job, Line, Town, words_for }
import ../listings { Listing }
import ./results { Move, detour_seconds, is_run_in_full, moves_along, run_program, start_delays }

fn Town.turn_cost(self, from: Block, to: Block) -> Int {
  if words_for(@angle(from, to)) == "go STRAIGHT ON" { 0 } else { 40 }
}

// For each block, the cost of the cheapest detour from `start` that turns into it.
fn Town.detour_costs(self, job: Job, start: Block) -> Map<Block, Int> {
  var costs = Map<Block, Int>(), ends: List<(Block, Int)> = [(start, 0)]
  while not ends.is_empty() {
    (block, cost) = ends.remove(0)
    if @is_shut(block.to, 0, 0) { continue }
    for next in @blocks_from[block.to] {
      turned = cost + @turn_cost(block, next)
      if not @may_drive(job, block, next) or @is_closed(next, 0, 0) { continue }
      if costs.get(next) is some(known) and known <= turned { continue }
      costs[next] = turned
      ends.push((next, turned + @metres(next)))
    }
  }

  costs
}

// Tries every pair of places to leave and rejoin the line, for closures that last all day.
fn Town.least_cost(self, job: Job) -> Int? {
  line = @lines[job.line]
  closed = List.filled_by(line.blocks.size, at => {
    @is_closed(line.blocks[at], 0, 0) or (at > 0 and @is_shut(line.blocks[at].from, 0, 0))
  })

  detours = line.blocks.map(block => @detour_costs(job, block))
  var ways = List.filled(line.blocks.size, List<Way>())
  ways[0].push(Way { cost: 0, time: 0, only_stop: line.stop_to_add_to(0) })
  for to in 0..line.blocks.size {
    for from in 0..to {
      for way in copy ways[from] {
        if from == to - 1 { _ = add_way(edit ways[to], way) }
        if closed[from..to].has(true) and detours[from].get(line.blocks[to]) is some(detour) {
          cost = way.cost + detour + 500 * line.stops.count(at => from < at < to)
          _ = add_way(edit ways[to], Way { ..way, cost })
        }
      }
    }

    if closed[to] { ways[to].clear() }
    line.call_at(to, edit ways[to])
  }

  ways[ways.size - 1].filter(way => way.only_stop is none).map(way => way.cost).min()
}

// A bus that starts at this stop has to call at a different one too, if its line has any.
fn Line.stop_to_add_to(self, start: Int) -> Block? {
  if @stop_count() > 1 { @blocks[start] } else { none }
}

fn Line.call_at(self, at: Int, edit ways: List<Way>) {
  for edit way in ways {
    if @stops.has(at) and way.only_stop != @blocks[at] { way.only_stop = none }
  }
}

// The cost of these moves, in which a stop that's cut off an end counts as ten.
fn Town.cost_of(self, line: Line, moves: [Move]) -> Int {
  made = line.stops.filter(at => moves.any(move => move.at == at))
  cut_off = line.stops.count(at => at < made[0] or at > made[made.size - 1])
  var cost = 500 * (line.stops.size - made.size - cut_off) + 5000 * cut_off
  for index in 1..moves.size {
    (previous, move) = (moves[index - 1], moves[index])
    if move.at is none { cost += @metres(move.block) }
    if not previous.keeps_to_line(move) { cost += @turn_cost(previous.block, move.block) }
  }

  cost
}

test "no course is better than the one chosen, and a trip runs in full if it can" (seed: u32) {
  town = grid_towns.generate(seed, closed_all_day: true)
  for result in run_program(town).results[2..5] {
    line = town.lines[result.job.line]
    cost = if is_run_in_full(line, result.moves) { town.cost_of(line, result.moves) } else { none }
    expect cost == town.least_cost(result.job)
  }
}

// When closures come and go, a dearer way may get through because it's quicker. `time` is a
// detour's metres, or the seconds by which a bus on its line is late. A bus can't finish while it
// has an `only_stop`, which is the one at which it has made all its calls.
data Way { cost: Int, time: Int, only_stop: Block? = none }

fn Way.beats(self, other: Way) -> Bool {
  @cost <= other.cost and @time <= other.time and @only_stop == other.only_stop
}

// Adds a way, unless one of them is at least as cheap and as quick.
fn add_way(edit ways: List<Way>, way: Way) -> Bool {
  if ways.any(known => known.beats(way)) { return false }
  ways.retain(known => not way.beats(known))
  ways.push(way)
  true
}

// For each block, the detours from `start` that turn into it, by blocks and junctions that are open
// at both of these times and in between.
fn Town.detours(self, job: Job, start: Block, from: Int, to: Int) -> Map<Block, List<Way>> {
  var found = Map<Block, List<Way>>()
  var ends: List<(Block, Way)> = [(start, Way { cost: 0, time: 0 })]
  while not ends.is_empty() {
    (block, way) = ends.remove(0)
    if @is_shut(block.to, from, to) { continue }
    for next in @blocks_from[block.to] {
      if not @may_drive(job, block, next) { continue }
      turned = Way { ..way, cost: way.cost + @turn_cost(block, next) }
      if way.time > 0 and not add_way(edit found.get_or_insert(next, []), turned) { continue }
      if @is_closed(next, from, to) { continue }
      ends.push((next, Way { cost: turned.cost + @metres(next), time: way.time + @metres(next) }))
    }
  }

  found
}

// For each block of a line, adds the ways to reach it by leaving the line after block `left`.
fn Town.add_detours(self, job: Job, left: Int, edit ways: List<List<Way>>) {
  (line, times) = (@lines[job.line], @timetable(job))
  (here, leaves, so_far) = (line.blocks[left], times[left + 1], copy ways[left])

  // A detour ends before one closure or another begins, or after they all have.
  starts = @works.filter_map(works => works.from).map(minute => minute * 60) + [48 * 3600]
  for deadline in Set.of(starts.filter(start => start > leaves)) {
    detours = @detours(job, here, leaves, deadline - 1)
    for to in left + 1..line.blocks.size {
      missed = 500 * line.stops.count(at => left < at < to)
      for way in so_far {
        for detour in detours.get(line.blocks[to]) else [] {
          late = way.time + max(leaves + detour_seconds(detour.time) - times[to], 0)
          if times[to] + late >= deadline { continue }
          _ = add_way(edit ways[to], Way {
            ..way,
            cost: way.cost + detour.cost + missed,
            time: late,
          })
        }

        // The line may come back to this junction, and then the bus can wait to go on from here.
        (next, goes_on) = (line.blocks[to], times[to] + way.time)
        if @may_drive(job, here, next)
            and not @is_closed(here, leaves, goes_on)
            and not @is_shut(here.to, leaves, goes_on) {
          cost = way.cost + @turn_cost(here, next) + missed
          _ = add_way(edit ways[to], Way { ..way, cost })
        }
      }
    }
  }
}

// The least cost of a course that keeps clear of closures that come and go.
fn Town.least_timed_cost(self, job: Job, late: Int, in_full: Bool) -> Int? {
  (line, times) = (@lines[job.line], @timetable(job))
  last = line.blocks.size - 1
  var ways = List.filled(line.blocks.size, List<Way>()), costs = List<Int>()
  for at, block in line.blocks {
    is_terminus = line.stops.has(at) and not in_full
    if at == 0 or is_terminus {
      _ = add_way(edit ways[at], Way {
        cost: 5000 * line.stops.count(stop => stop < at),
        time: late,
        only_stop: line.stop_to_add_to(at),
      })
    }

    // To cancel the trip costs as much as to serve this stop alone.
    if is_terminus and not @is_closed(block, times[at], times[at + 1] + late) {
      costs.push(5000 * (line.stops.size - 1))
    }

    ways[at].retain(way => not @is_closed(block, times[at], times[at + 1] + way.time))
    line.call_at(at, edit ways[at])
    for way in copy ways[at] {
      if (at == last or is_terminus) and way.only_stop is none {
        costs.push(way.cost + 5000 * line.stops.count(stop => stop > at))
      }

      if at < last and not @is_shut(block.to, times[at + 1], times[at + 1] + way.time) {
        _ = add_way(edit ways[at + 1], way)
      }
    }

    if at < last and not ways[at].is_empty() { @add_detours(job, at, edit ways) }
  }

  costs.min()
}

test "as closures come and go, a trip takes the best full course, and isn't cut for nothing" (
  seed: u32,
) {
  town = grid_towns.generate(seed, has_updates: each(false, true))
  results = run_program(town).results
  for index, late in start_delays(town, results) {
    (job, moves) = (results[index].job, results[index].moves)
    (line, listed) = (town.lines[job.line], town.listed_at(job.departs))
    cost = if is_run_in_full(line, moves) { town.cost_of(line, moves) } else { none }
    expect cost == listed.least_timed_cost(job, late, in_full: true)
    if cost is not none { continue }

    // To cancel a trip is to serve one stop at best.
    best_part = listed.least_timed_cost(job, late, in_full: false) else continue
    ends = moves.filter_map(move => move.at)
    kept = line.stops.count(at => ends.any(from => from <= at) and ends.any(to => at <= to))
    expect 5000 * (line.stops.size - max(kept, 1)) <= best_part
  }
}

// The program seldom needs this search, so it's tried here on trips that didn't.
test "the search that follows the clock finds the best course" (seed: u32, late: u8) {
  town = grid_towns.generate(seed)
  depot = depots.load(town.files())
  closed = closure_file.load(depot.map, "", town.closures_file())
  listing = Listing.new(closed)
  for duty, planned in depot.duties {
    (job, trip) = (town.jobs[3 * duty + 1], planned.trips[1])
    (line, route) = (town.lines[job.line], depot.route_of(trip))
    problem = Problem { map: depot.map, route, height: trip.bus.height, listing, stop_worth: 500 }
    schedule = Schedule { departs: trip.departs, late }
    best_in_full = town.least_timed_cost(job, late, in_full: true)
    longest = problem.longest_timed_course(schedule)
    expect (longest?.stops_cut_off(route) == 0) == (best_in_full is not none)
    if longest is some(course) {
      expect course.journey(depot.map, route, trip.departs, late).is_clear_of(closed)
    }

    best = best_in_full else town.least_timed_cost(job, late, in_full: false)
    extent: Extent = if best_in_full is none { :any_part } else { :whole_route }
    if problem.best_timed_course(schedule, extent) is some(course) {
      expect course.journey(depot.map, route, trip.departs, late).is_clear_of(closed)
      expect town.cost_of(line, moves_along(town, depot, course)) == best
    } else {
      expect best is none or best == 5000 * (line.stops.size - 1)
    }
  }
}
