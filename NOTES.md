# Notes

## Rules that must always hold
1. No bus is sent along or across a closed stretch of street while it's closed, if that closure is
   listed when the bus leaves, however the street's name is spaced or the closure's row is written.
   The summary names every bus that could still meet a later one.
2. No bus is sent through a banned turn, the wrong way up a street, or under a bridge that's too low
   for it.
3. A trip is diverted only if it would meet a closed street or junction while that's in force, going
   by the closures that are listed when it leaves.
4. Every stop that a bus misses gets a notice, which names exactly the routes that miss it.
5. A notice sends passengers to the nearest stop at which their bus really calls.
6. A driver who follows the sheet's lefts, rights and waits drives the detour that was planned.
7. An update never changes a trip that has left.
8. If each update's changes are handed out and withdrawn, drivers and passengers have the full
   printout's directions and advice for every trip that isn't over.
9. A shortened run on a notice begins and ends with times at which that line's buses are due, and
   never takes in a bus that its advice isn't for.
10. No detour has a turn of more than 150 degrees at one junction, even to leave or rejoin its
    route.
11. A diverted or cut-short trip calls at two different stops, unless its route has only one.

## Other rules

### The input
- A space with no width counts as a space in a street's name. A tab or a line break inside a name is
  refused, like any control character. Pages print a street's name with single plain spaces.
- An end of a closure that could be two places is refused, as when its name fits both a junction and
  a turning elsewhere on the street.
- The refusal for a street that runs more than one way gives, as its example of a list, the way with
  the fewest pieces. A list may run against a one-way street.
- The depot's files are refused if a usual route takes a banned turn or is too low for a trip's bus,
  or if a duty has two drivers or overlapping trips.
- A bus fits under a limit of exactly its height. A depot that wants a margin adds it to the heights
  of its buses.

### When a trip meets a closure
- A closure shuts both directions, from its start up to but not including its end. Every stop on a
  closed piece of street, from one junction to the next, is out of reach.
- A shut junction is shut for its closure's times, and no bus turns round in it. Its side streets
  stay open, so a trip may start or end at their stops.
- A trip meets a closure when its timetable puts it there during the closure, or when the delay from
  a detour could. The dispatcher allows for ordinary late running in the closure's times.
- Between stops, a bus is taken to keep an even speed. It never runs early. On its route, it's at a
  junction at its timetabled moment, or as much later as it may be late.
- A detour's delay may last for the rest of the trip, and into the duty's next trip, less the
  layover. A trip that's cancelled or cut short hands on all the delay that it started with.

### Detours
- A detour keeps out of a street or a junction that's closed at any time during that detour. That
  includes the junctions where it leaves and rejoins its route, and the street on which a bus that
  would rejoin early waits. When timing is close, the program errs towards going round, and never
  makes a bus late to wait.
- A detour calls at no stops. Each of its turns counts as 40 m more.
- A trip runs from end to end if there's any way to that keeps rule 11, however long, and even one
  that misses more stops so as to get through before a street closes. If not, it starts or ends at
  another stop, and each stop cut off its ends counts as ten missed ones. It's cancelled if that
  would leave it fewer than two different stops, or on a route that has only one, fewer than two
  calls. Stops are different if their codes are, so the two sides of a street count as two.
- Only a diverted trip that runs from end to end is marked LONG DELAY. Any delay that it starts with
  counts towards the 15 minutes.

### Sheets
- A duty gets a sheet only if one of its trips is diverted, cut short or cancelled.
- A sheet says to wait wherever the bus could be before a reopening, however fast it would have to
  go from its last stop.
- In counting streets from the left, a sheet leaves out one-way streets that can't be entered, but
  not closed or banned ones. Two that set off on exactly the same heading are told apart by their
  names, and the map is refused if they share one.

### Notices
- On a notice, a route is its number and destination. A route that calls twice at a stop is listed
  for each call that it misses.
- If a bus calls at the nearest stop only before the call that it misses, not counting the call that
  ends its trip, the notice says how many minutes earlier it leaves there. That's by the timetable,
  from the latest such call, and is left out if it's 0.
- Buses share a `Due at` line only if their advice is the same. In a run of a line's times, two
  buses that are due in the same minute count as two. A run ends before any time that isn't on its
  line, at which another bus of that route is due at that stop. That goes by the public's clock,
  where 00:30 and 24:30 are the same, so a run also ends before it has lasted 24 hours.
- A cancelled bus's notice points to the nearest stop that has buses today and is missed by none. So
  does the notice for a bus that's left with no other stop to call at.

### Updates
- A row is listed from `added` up to but not including `removed`, which has to be later. An `added`
  of 00:00 is an update, and a blank one isn't.
- A trip leaves at its timetabled departure, even if it's running late or starts at a later stop.
  One that departs at the very time of an update is planned with it.
- Sheets and the summary give the latest update by the depot's clock. From 24:00 on, a notice gives
  the next day's name and the public's clock, as in `updated Saturday 01:10`.
- The summary lists every row, with when it was removed, or else when it was added.
- An alert, which asks control to phone a driver, allows for the bus being as early on a diversion
  as its last stop and its sheet's waits let it be. A cancelled trip gets none.
- In finding the first closure on a bus's way, a junction comes before the street beyond it, and
  then the earlier row comes first. The alert names the last stop that the bus makes before that
  junction or piece of street, or else the first that it makes.
- Alerts come before any other ACTION NEEDED, in order of that stop's timetabled time, and then in
  the order of the duties' sheets.
- For `--changes`, a trip has changed if its course, its waits or the minutes late on its sheet
  have. A new reason for the same diversion isn't a change, and a cancelled trip has no minutes.
- `--changes` prints the sheet of each duty with a changed trip, and each notice that's new or
  differs below its date. Such a page is withdrawn instead if it's no longer needed, or if every
  trip that it diverts, cancels or gives notice of is over, even if a sheet has a later trip that's
  only late. A trip is over if its timetabled end plus its delay is before now.
- The summary of changes has all the alerts and closures. Its rows, its other ACTION NEEDED
  paragraphs and their exit code cover only the changed trips.
