// What each trip is planned to do: run as usual, take a course round the closures, or not run.
import ./clock
import ./closures { RowNumber }
import ./courses { Course }
import ./depots { Depot, Trip }
import ./directions { Gap }
import ./routes { Call }

pub type Outcome = usual | diverted(Frozen<Course>) | cancelled

// What happens to one trip.
pub data TripPlan {
  trip: Trip,
  outcome: Outcome,
  causes: List<RowNumber>,  // the closures that block its route
  gaps: List<Gap> = [],     // where it needs directions, with the waits for its own closures
  starts_late: Int,         // how many seconds late it may start
  late: Int,                // how many seconds late it may finish
}

pub data DutyPlan { name: Text, driver: Text, trips: List<TripPlan> }

pub fn TripPlan.makes(self, call: Call) -> Bool {
  claim result
    == (@outcome is :usual
      or (@outcome is :diverted(course)
        and any leg in course.legs { leg.position == call.position }))

  match @outcome {
    :usual => true
    :diverted(course) => course.makes(call)
    :cancelled => false
  }
}

// A bus that doesn't run from end to end is left out of place, and only a person can sort that out.
pub fn TripPlan.is_stranded(self, depot: Depot) -> Bool {
  match @outcome {
    :usual => false
    :diverted(course) => course.is_cut_short(depot.route_of(@trip))
    :cancelled => true
  }
}

pub const long_delay_minutes = 15

// No detour is too long for a trip that can run in full, so a person has to judge the worst.
pub fn TripPlan.has_long_delay(self, depot: Depot) -> Bool {
  @outcome is :diverted(_) and @late > long_delay_minutes * clock.minute and not @is_stranded(depot)
}

// The latest that the trip may end.
pub fn TripPlan.finish_time(self, depot: Depot) -> Int {
  @trip.departs + depot.route_of(@trip).running_time() + @late
}

pub fn TripPlan.is_over(self, depot: Depot, now: Int) -> Bool {
  claim result == (@trip.departs + depot.route_of(@trip).running_time() + @late < now)

  @finish_time(depot) < now
}

pub fn DutyPlan.is_affected(self) -> Bool { @trips.any(plan => plan.outcome is not :usual) }
