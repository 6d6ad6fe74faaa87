# Notes

## Open questions about the spec
- **Does a bus fit under a limit of exactly its height?** Taken as yes, as a road sign means it. A
  depot that wants a margin adds it to the heights of its buses.
- **How far should a bus go to keep a stop?** The spec says "few stops lost", and the fewest could
  mean an hour's drive for one stop. So a missed stop counts as 500 m of detour, and the
  dispatcher can change that.
- **What if there's no way round?** The trip runs the best part of its route, or is cancelled. Its
  stops get notices as any others do, and the dispatcher is told to step in.
- **When does a trip meet a closure?** When its timetable puts it on the closed part of the street
  during the closure, or when the delay from a detour could. Ordinary late running isn't known at
  five in the morning, so the dispatcher allows for it in the closure's times.

## Rules that must always hold
1. No bus is sent along a street while it's closed.
2. No bus is sent through a banned turn, the wrong way up a street, or under a bridge that's too low
   for it.
3. A trip is diverted only if it would meet a closure while that's in force.
4. Every stop that a bus misses gets a notice, which names exactly the routes that miss it.
5. A notice sends passengers to the nearest stop at which their bus really calls.
6. A driver who follows the sheet's lefts and rights drives the detour that was planned.
