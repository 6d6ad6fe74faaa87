// Runs the program on a random town, and puts what it planned and printed in the town's own terms.
// This folder's tests check the rules on those, by a model that shares no code with the program.
import time
import ../closure_file
import ../courses { Course }
import ../depots { Depot }
import ../grid_towns { Block, Job, Line, Town, time_text }
import ../main { printout }
import ../planner
import ../plans { TripPlan }
import ./texts { on_one_line, text_between }

// A block that a bus drives, and its index in the line unless it's on a detour.
pub data Move { block: Block, at: Int? }

pub fn Move.keeps_to_line(self, next: Move) -> Bool { @at is some(at) and next.at == at + 1 }

pub fn has_stop_on(line: Line, move: Move) -> Bool { line.stops.any(stop => move.at == stop) }

pub fn is_run_in_full(line: Line, moves: [Move]) -> Bool {
  moves.first()?.at == 0 and moves.last()?.at == line.blocks.size - 1
}

// `sheet` is what the driver's sheet says about this trip, and is empty if there's no sheet.
pub data Result { job: Job, is_usual: Bool, moves: List<Move>, causes: List<Size>, sheet: Text }

pub data Morning { pages: List<Text>, results: List<Result>, notices: List<Text> }

pub fn run_program(town: Town) -> Morning {
  date = time.Date.of(2027, 1, 8) else panic("that's a date")
  depot = depots.load(town.files())
  closed = closure_file.load(depot.map, "", town.closures_file())
  day = planner.plan_day(depot, closed, 500)
  plans = day.flat_map(duty => duty.trips)
  printed = printout(depot, closed, day, date).text.split_text("\u{c}\n").list()
  Morning {
    pages: printed.map(page => copy page),
    results: List.filled_by(town.jobs.size, at => Result {
      job: town.jobs[at],
      is_usual: plans[at].outcome is :usual,
      moves: moves_of(town, depot, plans[at], town.lines[town.jobs[at].line]),
      causes: plans[at].causes,
      sheet: sheet_for(town.jobs[at], printed),
    }),
    notices: printed.filter(page => page.starts_with("BUS STOP")).map(page => on_one_line(page)),
  }
}

// The trip's row in its duty's sheet, and the diversion that the row refers to.
pub fn sheet_for(job: Job, printed: [Str]) -> Text {
  page = printed.first_where(page => page.starts_with("DIVERSION SHEET: DUTY {job.duty},"))
    else return ""
  row = page.lines().first_where(line => line.starts_with("  {time_text(job.departs)}  "))
    else panic("a trip isn't on its sheet")
  number = text_between(row, "DIVERSION ", ",") else return on_one_line(row)
  diversion =
    text_between(page, "\nDIVERSION {number}: ", "\nDIVERSION ") else panic("no diversion {number}")
  on_one_line("{row} {diversion}")
}

fn usual_moves(line: Line) -> List<Move> {
  List.filled_by(line.blocks.size, at => Move { block: line.blocks[at], at })
}

fn moves_of(town: Town, depot: Depot, plan: TripPlan, line: Line) -> List<Move> {
  match plan.outcome {
    :usual => usual_moves(line)
    :cancelled => []
    :diverted(course) => moves_along(town, depot, course)
  }
}

pub fn moves_along(town: Town, depot: Depot, course: Course) -> List<Move> {
  spots = town.places.keys()  // They're in the order of junctions.csv.
  course.legs.map(leg => {
    link = depot.map.links[leg.link]
    Move { block: Block { from: spots[Int(link.from)], to: spots[Int(link.to)] }, at: leg.position }
  })
}

// A detour's slowest pace is 15 km/h, which is this many milliseconds for a metre.
pub const slowest_pace = 240

pub fn detour_seconds(metres: Int) -> Int { (metres * slowest_pace).ceil_div(1000) }

// The seconds by which these moves' detours may overrun the timetable.
pub fn time_lost(town: Town, job: Job, moves: [Move]) -> Int {
  times = town.timetable(job)
  var lost = 0, left = 0, metres = 0
  for move in moves {
    if move.at is some(at) {
      if metres > 0 {
        lost += max(detour_seconds(metres) - (times[at] - times[left + 1]), 0)
      }

      left = at
      metres = 0
    } else {
      metres += town.metres(move.block)
    }
  }

  lost
}

// How many seconds late each trip may start.
pub fn start_delays(town: Town, results: [Result]) -> List<Int> {
  var delays = List<Int>(), free_at = Map<Int, Int>()
  for result in results {
    (job, times) = (result.job, town.timetable(result.job))
    late = max((free_at.get(job.duty) else 0) - times[0], 0)
    delays.push(late)
    free_at[job.duty] = times[times.size - 1] + late + time_lost(town, job, result.moves)
  }

  delays
}
