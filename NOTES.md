# Notes

## Rules that must always hold
1. No bus is sent along or across a closed stretch of street while it's closed, if that closure is
   listed when the bus leaves, however the street's name is spaced or the closure's row is written.
   The summary names every bus that could still meet a later one.
2. No bus is sent through a banned turn, the wrong way up a street, or under a bridge that's too low
   for it.
3. A trip is diverted only if it would meet a closed street or junction while that's in force, going
   by the closures that are listed when it leaves.
4. Every stop that a bus misses gets a notice, which names exactly the routes that miss it.
5. A notice sends passengers to the nearest stop at which their bus really calls.
6. A driver who follows the sheet's lefts, rights and waits drives the detour that was planned.
7. An update never changes a trip that has left.
8. If each update's changes are handed out and withdrawn, drivers and passengers have the full
   printout's directions and advice for every trip that isn't over.
9. A shortened run on a notice begins and ends with times at which that line's buses are due, and
   never takes in a bus that its advice isn't for.
10. No detour has a turn of more than 150 degrees at one junction, even to leave or rejoin its route.
11. A diverted or cut-short trip calls at two different stops, unless its route has only one.

## Other rules
- A closure shuts both directions, from its start up to but not including its end. Every stop on a
  closed piece of street, from one junction to the next, is out of reach.
- A closure also shuts, for the same times, every junction at which two or more of its own pieces
  meet. No bus drives through one, or turns round in it. Its ends stay open, and each row counts by
  itself.
- The side streets at a shut junction stay open, so a trip may start or end at their stops.
- A trip that meets a shut junction is treated as one that meets a closed street, on every page.
- Closing a whole street closes all of that name.
- A space with no width counts as a space in a street's name. A tab or a line break inside a name is
  refused, like any control character. Pages print a street's name with single plain spaces.
- A closure that could mean two different pieces of street is refused, and not guessed at. That
  includes an end whose name fits both a junction and a turning elsewhere on the street.
- The refusal for a street that runs more than one way gives, as its example of a list, the way with
  the fewest pieces. A list may run against a one-way street.
- A bus fits under a limit of exactly its height. A depot that wants a margin adds it to the heights
  of its buses.
- A trip meets a closure when its timetable puts it there during the closure, or when the delay from
  a detour could. The dispatcher allows for ordinary late running in the closure's times.
- Between stops, a bus is taken to keep an even speed. It never runs early. On its route, it's at a
  junction at its timetabled moment, or as much later as it may be late.
- A detour is timed at 15 km/h. Its delay may last for the rest of the trip, and into the duty's
  next trip, less the layover.
- A trip that's cancelled or cut short hands on all the delay that it started with. So the trip
  after may be diverted for a closure that it would miss if on time.
- A bus that would rejoin its route early may wait before it does, so that street has to stay open.
- Where a bus on a diversion could reach a street or a junction before it reopens, however fast it
  would have to go from its last stop, the sheet says where to wait and until when.
- A detour keeps out of a street or a junction that's closed at any time during that detour. When
  timing is close, the program errs towards going round, and never makes a bus late to wait.
- A detour includes the junctions where it leaves and rejoins its route. So a bus isn't turned off
  at a junction that shuts before that detour is over, even if it's due through there in time.
- A detour calls at no stops. Each of its turns counts as 40 m more, and each stop that it misses as
  500 m, unless the dispatcher gives another worth.
- A trip runs from end to end if there's any way to that keeps rule 11, even one that misses more
  stops so as to get through before a street closes. If not, it starts or ends at another stop, and
  each stop cut off its ends counts as ten. It's cancelled if that would leave it fewer than two
  different stops, or on a route that has only one, fewer than two calls. Either way, the stops that
  it misses get notices, and the dispatcher is told to step in.
- No detour is too long for a trip that can run from end to end. One that has lost an end does give
  up stops that are too far round, and may be cancelled though two could be joined.
- Stops are different if their codes are, so the two sides of a street count as two.
- A diverted trip that runs from end to end, and may finish more than 15 minutes late, is marked
  LONG DELAY in the summary, which asks for action. Any delay that it starts with counts. Its course
  and its sheet are as they would be without the mark.
- In a large town, a bus that has to hurry through before a street closes may miss a few more stops
  than it had to, since finding the very best way would take minutes.
- Where the same words fit several streets at a junction, the sheet counts them from the left.
  One-way streets that can't be entered aren't counted, but closed and banned ones are. Two that set
  off on exactly the same heading are told apart by their names, and the map is refused if they
  share one.
- A duty gets a sheet only if one of its trips is diverted, cut short or cancelled.
- On a notice, a route is its number and destination. A route that calls twice at a stop is listed
  for each call that it misses.
- If a bus calls at the nearest stop only before the call that it misses, not counting the call that
  ends its trip, the notice says how many minutes earlier it leaves there. That's by the timetable,
  from the latest such call, and is left out if it's 0.
- Buses share a `Due at` line only if their advice is the same.
- On each `Due at` line, a run of five or more times is given as its first and its last. Two buses
  that are due in the same minute count as two.
- A run ends before any time that isn't on its line, at which another bus of that route is due at
  that stop. That goes by the public's clock, where 00:30 and 24:30 are the same. A run also ends
  before it has lasted 24 hours, since `05:00 to 05:30` would read as half an hour.
- A cancelled bus's notice points to the nearest stop that has buses today and is missed by none. So
  does the notice for a bus that's left with no other stop to call at.
- The depot's files are refused if a usual route takes a banned turn or is too low for a trip's bus,
  or if a duty has two drivers or overlapping trips.

### Updates
- A row is listed from `added` up to but not including `removed`, which has to be later. An `added`
  of 00:00 is an update, and a blank one isn't.
- A trip leaves at its timetabled departure, even if it's running late or starts at a later stop.
  One that departs at the very time of an update is planned with it.
- Every page's date gives the latest update. Sheets and the summary use the depot's clock. From 24:00
  on, a notice gives the next day's name and the public's clock, as in `updated Saturday 01:10`.
- The summary lists every row, with when it was removed, or else when it was added.
- A trip that has left needs a call if, keeping to its plan, it could be in a closure that's listed
  now, from now on. That allows for its delay, and for being as early on a diversion as its last
  stop and its sheet's waits let it be. A cancelled trip needs none.
- A call names the first such closure on the bus's way, where a junction comes before the street
  beyond it, and then the earlier row. It names the last stop that the bus makes before that
  junction or piece of street, or else the first that it makes.
- Calls come before any other ACTION NEEDED, in order of that stop's timetabled time, and then in
  the order of the duties' sheets.
- For `--changes`, a trip has changed if its course, its waits or the minutes late on its sheet
  have. A new reason for the same diversion isn't a change, and a cancelled trip has no minutes.
- `--changes` prints the sheet of each duty with a changed trip, and each notice that's new or
  differs below its date. Such a page is withdrawn instead if every trip that it diverts, cancels or
  warns of is over, as is a page that's no longer needed. A trip is over if its timetabled end plus
  its delay is before now.
- A sheet doesn't warn of a trip that's only late. So a changed sheet is withdrawn once its diverted
  and cancelled trips are over, even if it has a later trip `as usual, up to 2 min late`.
- The summary of changes has all the calls and closures. Its rows, its other ACTION NEEDED
  paragraphs and their exit code cover only the changed trips.
