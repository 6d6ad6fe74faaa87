# Bus diversion sheets

This program is for a bus depot's dispatcher who has just learned that some streets will close. It
reads the depot's map, routes and trips, and finds a way round for each trip that would meet a
closure. It then prints a summary for the dispatcher, a turn-by-turn sheet for each driver who's
affected, and a notice for each stop that will be missed.

## Running it

The program needs a folder that describes the depot, and a file of the day's closures. The example
depot is a small town called Millbrook, and examples/closures.csv closes two of its streets:

    street,between,and,from,until,reason
    High Street,Mill Lane,Foundry Lane,07:00,10:00,burst water main
    Canal Road,Foundry Lane,East Street,11:00,12:00,crane lift

Build the program and run it from the top of this project:

    stet build
    tmp/main examples/millbrook examples/closures.csv --date 2027-01-08

That prints [examples/pages.txt](examples/pages.txt). Form feeds separate the pages, so the output
can go straight to a printer. One driver's directions begin like this:

       1. Call at Library (111) in High Street.
       2. After 200 m, leave your route: turn LEFT into Mill Lane.
       3. After 250 m, turn RIGHT into Canal Road.

There are three options:
- `--date` is the date on the pages, and is today unless it's given.
- `--stop-worth METRES` is how much detour is as bad as one missed stop, and is 500 unless it's
  given.
- `--changes` prints only what the latest [update](#updates) changed.

The exit code is 0 if all is well, 1 if the pages were printed but the summary asks for action, 2
for a mistake in the input (nothing is printed), and 3 if the output couldn't be written. The
summary asks for action on a trip that has no way round and is cut short or cancelled, on one whose
way round may leave it more than 15 minutes late, and on a bus that may meet a closure listed since
it left.

Read [its limits](#limits) before you rely on the pages.

## The closures

Each row closes a street, or the part of it between two ends, from one time until another. Each end
is a street that meets the closed one, or a junction, as `H4` or `junction H4`. Leave both blank to
close all that has the street's name. A blank `from` or `until` is the start or the end of the day.
Times run on past midnight, so 1 a.m. tonight is 25:00.

The file is refused if it has any heading but the six in the example and [`added` and
`removed`](#updates), whatever their capitals. A heading may be blank only if every cell below it
is.

Here and on the map, a street's capitals don't matter. A run of spaces of any kind counts as one
plain space, and those at a name's ends don't count. **Any other spelling is another street,** so
closing `Canal Road` leaves open a piece that the map calls `Canal Rd`.

Buses can't cross a closure: it shuts every junction at which two of its pieces meet, and
only its ends stay open. To leave a crossing open, write two rows that meet there. These close High
Street, but let buses over it from Church Street to Mill Lane:

    High Street,West Street,Mill Lane,14:00,15:00,fair
    High Street,Mill Lane,East Street,14:00,15:00,fair

Where a street runs more than one way between two ends, as it does with a crescent or an island, the
row is refused. List the junctions instead: leave `and` blank, and give two or more in order in
`between`. That closes just those pieces, both ways, and shuts the junctions between the list's
ends. The crescent takes a second row:

    High Street,H1 H2 H3,,14:00,15:00,parade
    High Street,H1 R H2,,14:00,15:00,parade

Pages call the first `High Street along junctions H1 H2 H3`. A list is refused if a junction is
unknown, is repeated, or isn't next to the one before it on that street.

## Updates

When closures change during the day, give the file the column `added` or `removed`, or both. Each
time in them is an update, and the latest is *now*, which every page's date then gives. To alter a
row, remove it and add another. At 09:30, this one turns out to overrun:

    street,between,and,from,until,reason,added,removed
    High Street,Mill Lane,Foundry Lane,07:00,10:00,burst water main,,09:30
    High Street,Mill Lane,Foundry Lane,07:00,13:10,burst water main,09:30,

Each trip is planned with just the rows that are listed at its timetabled departure, so a bus that
has left keeps its course, its waits and its delay. If it could still meet a closure that's listed
now, the summary says which driver to phone, and after which stop.

`--changes` prints a summary of the trips that the latest update changed, the sheets and notices to
hand out, and a list of those to withdraw. It's refused if there's no update.

## The depot's folder

It has seven CSV files, and none of them can be a link to somewhere outside the folder. Distances
and heights are in metres. These files may have extra columns, which are ignored.

| File | Columns | |
|-|-|-|
| junctions.csv | junction, east, north | Points on a flat grid. Put one at each bend too. |
| streets.csv | street, junctions, one_way, height_limit | The junctions in order. `one_way` is yes, no or blank. Give a bridge its own row. |
| banned_turns.csv | from, via, to | Three neighbouring junctions. |
| stops.csv | stop, name, from, to, metres | For buses going from one junction to the next, this far after the first. |
| routes.csv | id, route, towards, path | One row for each direction. The path `A 101@0 B C 102@3 D` calls at stop 101, and at stop 102 three minutes later. |
| buses.csv | bus, height | The kinds of bus. |
| trips.csv | duty, driver, bus, route_id, departs | Today's trips. |

A turn of more than 150 degrees at one junction counts as a U-turn, so no detour makes one, even to
leave or rejoin its route. Usual routes keep their own turns.

This is the example, Millbrook:

                                            N5
                          3.9 m bridge      |
              N1--------N2========N3--------N4     Canal Road
              |         |         |         |   H5
    H0--------H1--------H2--------H3--------H4-'   High Street
              |         |         ^         |
              S1--------S2--------S3--------S4     Orchard Road
                        |
                        S5

## Limits

**Entering closures**
- After midnight the pages are dated a day ahead, so give `--date` with the day that the service
  began.
- A time after midnight that's typed as 01:10 is taken for this morning's, and may close nothing or
  lose a phone call to a driver, so type it as 25:10.
- A `removed` that's typed ahead of time moves *now* on to it, which hides phone calls to drivers,
  so don't type it until that time has come.
- `--changes` only compares now with just before, so run it after each update, and give rows that
  you enter together the same time.
- Closing all of a divided side street shuts the main road at its end, where its halves meet, so
  give each half a row of its own.

**Buses on the road**
- A bus that has left gets no new detour, so control has to talk its driver round, and allow for the
  time that it loses on the duty's later trips.
- A phone call in the summary names only the first closure in the bus's way, so check the rest of
  its trip against the summary's list of closures, even if you've made that call before.
- Layovers aren't checked, and nor is the drive from one trip's end to the next one's start, so warn
  the drivers yourself if a terminus closes.

**Detours**
- A detour may make two turns of up to 150 degrees close together, as through a gap in a divided
  street, so where a bus can't, put one of the two in banned_turns.csv.
- A trip that has lost an end gives up stops that are too far round, and may be cancelled though two
  could be joined, so try a larger `--stop-worth`.
- When closures come and go, a trip that's cut short may serve fewer stops than it could have, so
  look over each one that's marked CUT SHORT.
- In a large town, a bus that has to hurry through before a street closes may miss a few more stops
  than it had to, so look over any detour of many kilometres.

**Notices and pages**
- No notice goes up at the stop where a trip is cut short, though nobody can board there, so put up
  your own at each stop that a sheet gives after `END at`.
- A notice leaves out a bus that control is talking round, and still says that any other bus will
  call, so warn the stops that it misses yourself.
- A notice may send people to the stop where their bus ends its trip, and says so, so write in a
  stop at which they can board.
- A cancelled bus's notice may point to a stop that's closed too, or whose buses go the other way,
  so check that stop before you put the notice up.
- A notice gives both 00:34 and 24:34 as `00:34`, so if a route runs at both, write in which night
  is meant.
- A notice shortens five or more times to a run, such as `07:04 to 18:52`, but lists every time
  where buses that need different stops take turns, so put one kind of bus on the route if you can.
- A long destination can push the minutes late off an 80-column page, so shorten it in routes.csv.

**Speed.** The large city of test/city.sh has 90,000 junctions and 10,000 trips. These are the
longest times seen for each of its mornings, and another morning may take longer still.
- Two closures take about a second, and 300 take 35 seconds. A flood that cuts every route in two
  takes two minutes (slow/worst_morning.sh), or seven if one bridge is open until 09:00.
- **Rows that touch no bus can slow a bad morning badly.** Closing `Column 295` takes 14 seconds by
  itself, but 5 minutes with 40 such rows that each last an hour, and 4 minutes with 20 that are
  each an update. The flood takes 18 minutes with those 40. So leave out works that are far from any
  route or detour, and enter updates together where you can. Don't go by `in the way of 0 trips`,
  since such a row may still be keeping a detour out of its street.
- `--changes` plans the day twice, so allow it about twice as long.
- In a town with uneven blocks, allow a few seconds for each trip that has to race across it to a
  closing bridge (test/river.sh).

## What is proved, and what is only tested

**These rules are proved** for every input that the program plans. A trip's closures are those that
are listed when it departs. The proofs begin once the files are read and end before the pages are
laid out, so both of those jobs are only tested, except where a rule says more.
- A trip keeps its usual route exactly when that meets no closed street or junction. A diverted bus
  is never on a street or in a junction while it's closed, and each course is checked for that
  before it's used.
- Those two rules cover every moment of a trip. They go by the timetable, plus what each detour may
  lose at 15 km/h, plus any delay that outlasts the layover after the trip before. Working out when
  a route reaches each junction, from the times at its stops, is only tested.
- A closure shuts just those junctions at which two or more of its pieces meet.
- Every stop that a bus misses has a notice. It lists that bus with the time that it was due, and
  lists no bus that does call.
- For each of those buses, the notice has the nearest other stop at which it calls, in a straight
  line. If the bus will have left there already, the notice has how much earlier. Working out where
  each stop stands is only tested. So are the stop suggested for a cancelled bus, and the warning
  that a bus ends its trip.
- A shortened run, such as `07:04 to 18:52`, begins and ends with times at which its line's buses
  are due. A `Due at` line covers all of its own times, and no other time of day at which that route
  is due at that stop. Gathering those times is only tested, and so is that every run of five or
  more is shortened.
- From the stop before a detour to the one after, each instruction comes at the right distance and
  is for the street that the bus takes. LEFT and RIGHT are printed for those sides. If the words fit
  several streets, it says which, counting from the left. A junction with no instruction is a bend
  or plainly straight on. It's only tested that every detour gets its directions, between the right
  two stops, that a turn is rightly called "bear", "turn" or "turn sharp", and that two streets on
  exactly the same heading are told apart.
- Between those stops, a driver who could reach a street or a junction before it reopens is told to
  wait, and until when. That this goes by the trip's own closures, and by its time at the first of
  the two stops, is only tested.
- A bus that has left is on the list of drivers to phone if its planned times, delay and all, could
  put it in a closure that's listed now, from now on. Only tests check which time is now, how early
  a bus may be on a diversion, which stop and closure the summary names, and that nobody is phoned
  for nothing.
- No sheet is withdrawn until the trips that it diverts or cancels are over, and no notice until the
  trips that miss its stop are. A duty with a changed trip has its sheet printed or withdrawn.
  Finding the trips and the notices that have changed is only tested.
- The checks that refuse a usual route with a banned turn, or with a bridge that's too low for a
  bus, let none through. That every route and trip is put to them is only tested.

**These rules are checked on every run.** If a search ever broke one, the program would stop and
print no pages. It's proved that no trip escapes the checks.
- A diverted bus's course is an unbroken way along the map's streets, with no banned turn and no
  bridge that's too low. It passes each stop that it's said to call at, in order.
- It has no turn of more than 150 degrees at a junction, except its route's own.
- It calls at two different stops, or twice at the same one if its route has no other.
- No trip is cancelled while its usual route is open from some stop to the next. Coming back to the
  same stop only counts on a route that has no other.

**The rest is only tested,** by examples and by a separate model on random towns.
- The files are read rightly, one-way streets are obeyed, and a row closes the streets and junctions
  that it means.
- A trip runs from end to end if it can, also when closures come and go. Nothing proves that the
  searches find a way.
- Such a trip takes the best course, within the [limits](#limits) above.
- The printed pages say what was planned. The model drives each sheet by its lefts, rights and
  waits, and reads each notice back. Like the proof, it takes a driver to judge angles and distances
  exactly.
- An update never changes a trip that has left.
- Handing out and withdrawing each update's pages leaves everyone with the full printout's
  directions and advice, for every trip that isn't over.
- The LONG DELAY marks, the exit code and each page's date are right. These have examples, and no
  model.

The towns have bends, forks and sharp turns, routes that share stops, call at one twice or go round
in a circle, and duties of three trips. Half of them run through midnight. Their streets' names are
spaced in every way. Their closures are given by junctions, by side streets, by a list or as a whole
street, and some are added, removed or altered while the buses run. The notices and `--changes` are
also tried with 46 trips in a town, which makes for long lists of times. Streets with crescents, and
mistyped headings, are drawn at random in tests of their own.

`stet prove --thorough` checks the proofs, and `stet test --thorough --scripts` runs the tests.

## Finding your way in the code

[NOTES.md](NOTES.md) has the rules that must always hold, and the finer ones that aren't given here.
Each module in src/ begins by saying what it's for. src/main.stet does the work in three steps:
1. `depots` and `closure_file` read the input.
2. `planner` plans each trip, and checks the result. For a trip that's blocked, `retries` runs the
   two searches of `detours`. `plans` says what a plan is.
3. `summary`, `sheets` and `posters` lay out the pages. After an update, `alerts` finds the drivers
   to phone, and `changes` finds the pages to hand out or withdraw.

The mornings that the owner has checked are in src/mornings.tests, and the model is in src/model.
