// diversions DEPOT CLOSURES
//
// Reads the depot's folder and the morning's closures, and prints the pages for the day.
import cli
import io
import system
import time
import zone
import ./alerts
import ./changes
import ./closures { Closure }
import ./depots { Depot, Files }
import ./detours { StopWorth }
import ./pages { Dateline, Page }
import ./plans { DutyPlan }
import ./posters
import ./sheets
import ./summary
import ./updates
import ./planner
import ./closure_file

// Turns the day's road closures into sheets for drivers and notices for stops.
data Options {
  depot: cli.File,              // the folder with the map, routes, buses and trips
  closures: cli.File,           // the CSV file of closures
  date: time.Date?,             // the date to print on each page, if it isn't today
  stop_worth: StopWorth = 500,  // how far a bus should go to keep one stop
  changes: Bool,                // print only what the latest update to the closures changed
}

Options is cli.Cli {
  depot as "DEPOT",
  closures as "CLOSURES",
  date as "--date YYYY-MM-DD",
  stop_worth as "--stop-worth METRES"
}

const action_needed: u8 = 1
const bad_input: u8 = 2
const output_lost: u8 = 3

fn read_depot(folder: Path) -> Depot {
  depots.load(Files {
    junctions: io.read_text("{folder}/junctions.csv"),
    streets: io.read_text("{folder}/streets.csv"),
    banned_turns: io.read_text("{folder}/banned_turns.csv"),
    stops: io.read_text("{folder}/stops.csv"),
    routes: io.read_text("{folder}/routes.csv"),
    buses: io.read_text("{folder}/buses.csv"),
    trips: io.read_text("{folder}/trips.csv"),
  })
}

fn today() -> time.Date { zone.local(system.time_zone()).to_local(Clock.now()).date }

pub data Output { text: Text, needs_dispatcher: Bool }

pub data NoUpdate {}

pub NoUpdate is Shown {
  fn text(self) -> Text {
    "--changes needs an update, but no closure has an added or a removed time"
  }
}

fn make_pages(options: Options) -> Output {
  date = options.date else today()
  depot = read_depot(options.depot.path())
  closed = closure_file.load(depot.map, "{options.closures}", io.read_text(options.closures.path()))
  if options.changes {
    return changes_printout(depot, closed, options.stop_worth, date)
  }

  printout(depot, closed, planner.plan_day(depot, closed, options.stop_worth), date)
}

pub fn printout(depot: Depot, closed: [Closure], day: [DutyPlan], date: time.Date) -> Output {
  dateline = Dateline { date, updated: updates.latest(closed)?.now }
  alerted = dateline.updated.map(now => alerts.for_day(depot, closed, day, now)) else []
  var printed: List<Page> = [summary.page(depot, closed, day, alerted, dateline)]
  for duty in day {
    if duty.is_affected() { printed.push(sheets.page(depot, closed, duty, dateline)) }
  }

  printed.append(posters.all_pages(depot, day.flat_map(duty => duty.trips), dateline).values())
  Output { text: pages.join(printed), needs_dispatcher: summary.needs_action(depot, day, alerted) }
}

pub fn changes_printout(
  depot: Depot,
  closed: [Closure],
  stop_worth: StopWorth,
  date: time.Date,
) -> Output {
  update = updates.latest(closed) else fail NoUpdate {}
  before = planner.plan_day(depot, update.undo(closed), stop_worth)
  after = planner.plan_day(depot, closed, stop_worth)

  dateline = Dateline { date, updated: update.now }
  changed = changes.between(depot, before, after, update.now, dateline)
  alerted = alerts.for_day(depot, closed, after, update.now)
  printed = [
    summary.changes_page(depot, closed, after, changed, alerted, update.previous, dateline),
  ]
    + changed.sheets.printed.map(duty => sheets.page(depot, closed, duty, dateline))
    + changed.notices.printed
  Output {
    text: pages.join(printed),
    needs_dispatcher: summary.needs_action(depot, changed.duties, alerted),
  }
}

fn report_error(exit_code: u8, message: Str) -> u8 {
  io.report(exit_code, "diversions: {system.unquoted_line(message)}")
}

fn main() -> u8 {
  options = cli.read<Options>("diversions") catch e { return cli.report(e) }
  output = make_pages(options) catch e { return report_error(bad_input, "{e}") }
  io.with_stdout(add => add(output.text)) catch e {
    return report_error(output_lost, "the pages are incomplete: {e}")
  }

  if output.needs_dispatcher { action_needed } else { 0 }
}
