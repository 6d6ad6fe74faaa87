// Drives each planned course by the clock, and checks that it keeps to the map and meets no
// closure.
import ../grid_towns { Job, Town }
import ./results { Move, has_stop_on, run_program, slowest_pace, start_delays, time_lost }
import ./texts { text_between }

// Drives the moves from `start`, keeping to the timetable's speed on the line, and returns when the
// bus finishes. One that would be early for a block waits on the one before. Times are in
// milliseconds.
fn Town.drive(self, job: Job, moves: [Move], start: Int, detour_pace: Int) -> Int {
  times = @timetable(job)
  var now = start
  for index, move in moves {
    var leaves = now + @metres(move.block) * detour_pace
    if move.at is some(at) {
      now = max(now, times[at] * 1000)
      leaves = now + (times[at + 1] - times[at]) * 1000
    }

    if moves.get(index + 1)?.at is some(next) { leaves = max(leaves, times[next] * 1000) }
    expect not @is_closed(move.block, now / 1000, leaves / 1000)
    now = leaves
    if index + 1 < moves.size { expect not @is_shut(move.block.to, now / 1000, now / 1000) }
  }

  now
}

test "only trips that may meet a closure are diverted, and each sheet says how late" (seed: u32) {
  town = grid_towns.generate(seed, has_updates: each(false, true))
  results = run_program(town).results
  for index, late in start_delays(town, results) {
    result = results[index]
    (job, line, times) = (result.job, town.lines[result.job.line], town.timetable(result.job))
    listed = town.listed_at(job.departs)
    expect result.is_usual == every at, block in line.blocks {
      not listed.is_closed(block, times[at], times[at + 1] + late)
        and not (at > 0 and listed.is_shut(block.from, times[at], times[at] + late))
    }

    has_sheet = results.any(other => other.job.duty == job.duty and not other.is_usual)
    expect result.sheet.is_empty() == not has_sheet
    if has_sheet and not result.moves.is_empty() {
      minutes = text_between(result.sheet, "up to ", " min late") else "0"
      expect minutes.to_int() == (late + time_lost(town, job, result.moves)).ceil_div(60)
    }
  }
}

test "a bus that drives its whole duty is never on a closed street, or across one" (seed: u32) {
  town = grid_towns.generate(seed, has_updates: each(false, true))
  for duty in run_program(town).results.chunks_by(result => result.job.duty) {
    for pace in [5, 100, slowest_pace] {
      var now = 0
      for result in duty {
        now = town.listed_at(result.job.departs).drive(result.job, result.moves, now, pace)
      }
    }
  }
}

test "a bus keeps to its line, or to turns and streets that it may take" (seed: u32) {
  town = grid_towns.generate(seed)
  for result in run_program(town).results {
    (job, moves) = (result.job, result.moves)
    for at, move in moves {
      if move.at is some(index) { expect move.block == town.lines[job.line].blocks[index] }
      if at > 0 and not moves[at - 1].keeps_to_line(move) {
        expect town.may_drive(job, moves[at - 1].block, move.block)
      }
    }
  }
}

test "a bus that runs calls at two different stops, unless its line has only one" (seed: u32) {
  town = grid_towns.generate(seed, closed_all_day: each(false, true))
  for result in run_program(town).results {
    if result.moves.is_empty() { continue }
    line = town.lines[result.job.line]
    served = result.moves.filter(move => has_stop_on(line, move)).map(move => move.block)
    expect served.size >= 2 and Set.of(served).size >= min(line.stop_count(), 2)
  }
}

test "each detour goes round a closure that the trip's sheet gives as a cause" (seed: u32) {
  town = grid_towns.generate(seed, has_updates: each(false, true))
  for result in run_program(town).results {
    causes = result.causes.map(index => town.works[index])
    on_line = result.moves.filter_map(move => move.at)
    for at in 1..on_line.size {
      left_out = town.lines[result.job.line].blocks[on_line[at - 1] + 1..on_line[at]]
      expect left_out.is_empty() or left_out.any(block => {
        causes.any(works => works.blocks.has(block) or works.shuts(block.from))
      })
    }
  }
}
