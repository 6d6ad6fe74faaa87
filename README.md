# Bus diversion sheets

Turns the morning's road closures into a summary for the dispatcher, a turn-by-turn sheet for each
affected duty, and a notice for each stop that will be missed.

    stet build
    tmp/main examples/millbrook examples/closures.csv --date 2027-01-08

That prints [examples/pages.txt](examples/pages.txt). Form feeds separate the pages, so the output
can go straight to a printer. Part of a sheet:

       1. Call at Library (111) in High Street.
       2. After 200 m, leave your route: turn LEFT into Mill Lane.
       3. After 250 m, turn RIGHT into Canal Road.

`--date` is the date on the pages, and is today unless given. `--stop-worth METRES` is how much
detour is as bad as one missed stop, and is 500 unless given. `--changes` prints only what the
latest [update](#updates) changed.

The exit code is 0 if all is well, 1 if the pages were printed but the summary asks for action, 2
for a mistake in the input (nothing is printed), and 3 if the output couldn't be written. Action is
needed for a trip that has no way round, for one whose way round may leave it more than 15 minutes
late, and for a bus on the road that may meet a closure listed since it left.

A diverted or cut-short trip calls at two different stops, unless its route has only one. So a
circular route is never sent straight back to where it began. If there's no way round by another of
its stops, it's cut short or cancelled.

Only the trips themselves are checked against the closures. Layovers aren't, and nor is the drive
from one trip's end to the next one's start, so nobody is warned if a terminus closes while a bus
stands there.

A notice gives a run of five or more times as its first and its last, as in `Due at:  07:04 to
18:52`. A run stops short of any bus of that route that calls as usual or needs other advice. So two
closures may give `07:04 to 09:04, 15:04 to 17:04`, and where buses that need different stops take
turns, every time is listed.

## The closures

    street,between,and,from,until,reason
    High Street,Mill Lane,Foundry Lane,07:00,10:00,burst water main
    Park Road,,,,,resurfacing

Each end is a street that meets the closed one, or a junction, as `H4` or `junction H4`. Leave both
blank for the whole street. A blank `from` or `until` is the start or the end of the day. Times run
on past midnight, so 1 a.m. tonight is 25:00.

The file is refused if it has any heading but these six and [`added` and `removed`](#updates),
whatever their capitals. A heading may be blank only if every cell below it is.

Here and on the map, a street's capitals don't matter. A run of spaces of any kind counts as one
plain space, and those at a name's ends don't count. **Any other spelling is another street,** so
closing `Canal Road` leaves open a piece that the map calls `Canal Rd`.

Buses can't cross a closure either: it shuts every junction at which two of its pieces meet, and
only its ends stay open. To leave a crossing open, write two rows that meet there. These close High
Street, but let buses over it from Church Street to Mill Lane:

    High Street,West Street,Mill Lane,14:00,15:00,fair
    High Street,Mill Lane,East Street,14:00,15:00,fair

Where a street runs more than one way between two ends, as it does with a crescent or an island, the
row is refused. List the junctions instead: leave `and` blank, and give two or more in order in
`between`. That closes just those pieces, both ways, and shuts the junctions between the list's
ends. The crescent takes a second row:

    High Street,H1 H2 H3,,14:00,15:00,parade
    High Street,H1 R H2,,14:00,15:00,parade

Pages call the first `High Street along junctions H1 H2 H3`. A list is refused if a junction is
unknown, is repeated, or isn't next to the one before it on that street.

## Updates

When closures change during the day, give the file the column `added` or `removed`, or both. Each
time in them is an update, and the latest is *now*, which every page's date then gives. To alter a
row, remove it and add another. At 09:30, this one turns out to overrun:

    street,between,and,from,until,reason,added,removed
    High Street,Mill Lane,Foundry Lane,07:00,10:00,burst water main,,09:30
    High Street,Mill Lane,Foundry Lane,07:00,13:10,burst water main,09:30,

Each trip is planned with just the rows that are listed at its timetabled departure, so a bus that
has left keeps its course, its waits and its delay. If it could still meet a closure that's listed
now, the summary says which driver to call, and after which stop.

**Control has to talk that driver round.** The program finds no detour for a bus that has left. Its
sheet and the notices stay as planned, so no notice warns of a stop that it then misses, and its
duty's later trips don't allow for the time that it loses.

`--changes` prints a summary of the trips that the latest update changed, the sheets and notices to
hand out, and a list of those to withdraw. It's refused if there's no update. It only compares now
with just before, so run it after each update, and give rows that you enter together the same time.

## The depot's folder

It has seven CSV files, and none of them can be a link to somewhere outside the folder. Distances
and heights are in metres. These files may have extra columns, which are ignored.

| File | Columns | |
|-|-|-|
| junctions.csv | junction, east, north | Points on a flat grid. Put one at each bend too. |
| streets.csv | street, junctions, one_way, height_limit | The junctions in order. `one_way` is yes, no or blank. Give a bridge its own row. |
| banned_turns.csv | from, via, to | Three neighbouring junctions. |
| stops.csv | stop, name, from, to, metres | For buses going from one junction to the next, this far after the first. |
| routes.csv | id, route, towards, path | One row for each direction. The path `A 101@0 B C 102@3 D` calls at stop 101, and at stop 102 three minutes later. |
| buses.csv | bus, height | The kinds of bus. |
| trips.csv | duty, driver, bus, route_id, departs | Today's trips. |

A turn of more than 150 degrees at one junction counts as a U-turn, so no detour makes one, even to
leave or rejoin its route. Usual routes keep their own turns. **Two lesser turns close together are
still allowed,** as through a gap between the halves of a divided street. Where a bus can't make
them, prevent it by putting one of the two in banned_turns.csv.

This is the example, Millbrook:

                                            N5
                          3.9 m bridge      |
              N1--------N2========N3--------N4     Canal Road
              |         |         |         |   H5
    H0--------H1--------H2--------H3--------H4-'   High Street
              |         |         ^         |
              S1--------S2--------S3--------S4     Orchard Road
                        |
                        S5

## How sure it is

**Proved,** for every input that the program plans. A trip's closures are those that are listed when
it departs. The proofs begin once the files are read and end before the pages are laid out, so both
of those jobs are only tested, except where a rule says more.
- A trip keeps its usual route exactly when that meets no closed street or junction. A diverted bus
  is never on a street or in a junction while it's closed, and each course is checked for that
  before it's used.
- Those two rules cover every moment of a trip. They go by the timetable, plus what each detour may
  lose at 15 km/h, plus any delay that outlasts the layover after the trip before. Working out when
  a route reaches each junction, from the times at its stops, is only tested.
- A closure shuts just those junctions at which two or more of its pieces meet.
- Every stop that a bus misses has a notice. It lists that bus with the time that it was due, and
  lists no bus that does call.
- For each of those buses, the notice has the nearest other stop at which it calls, in a straight
  line. If the bus will have left there already, the notice has how much earlier. Working out where
  each stop stands is only tested. So are the stop suggested for a cancelled bus, and the warning
  that a bus ends its trip.
- A shortened run, such as `07:04 to 18:52`, begins and ends with times at which its line's buses are
  due. A `Due at` line covers all of its own times, and no other time of day at which that route is
  due at that stop. Gathering those times is only tested, and so is that every run of five or more
  is shortened.
- From the stop before a detour to the one after, each instruction comes at the right distance and
  is for the street that the bus takes. LEFT and RIGHT are printed for those sides. If the words fit
  several streets, it says which, counting from the left. A junction with no instruction is a bend
  or plainly straight on. Only tested: that every detour gets its directions, between the right two
  stops; whether a turn is called "bear", "turn" or "turn sharp"; and telling apart two streets on
  exactly the same heading.
- Between those stops, a driver who could reach a street or a junction before it reopens is told to
  wait, and until when. That this goes by the trip's own closures, and by its time at the first of
  the two stops, is only tested.
- A bus that has left is on the list of calls if its planned times, delay and all, could put it in a
  closure that's listed now, from now on. Only tested: which time is now; how early a bus may be on
  a diversion; the stop and the closure that a call names; and that no call is needless.
- No sheet is withdrawn until the trips that it diverts or cancels are over, and no notice until the
  trips that miss its stop are. A duty with a changed trip has its sheet printed or withdrawn.
  Finding the trips and the notices that have changed is only tested.
- The checks that refuse a usual route with a banned turn, or with a bridge that's too low for a
  bus, let none through. That every route and trip is put to them is only tested.

**Checked on every run.** If a search ever failed one of these checks, the program would stop and
print no pages. It's proved that no trip escapes them.
- A diverted bus's course is an unbroken way along the map's streets, with no banned turn and no
  bridge that's too low. It passes each stop that it's said to call at, in order.
- It has no turn of more than 150 degrees at a junction, except its route's own.
- It calls at two different stops, or twice at the same one if its route has no other.
- No trip is cancelled while its usual route is open from some stop to the next. Coming back to the
  same stop only counts on a route that has no other.

**Only tested,** by examples and by a separate model on random towns:
- Reading the files, one-way streets, and finding the streets and junctions that a row closes.
- That a trip runs from end to end if it can, also when closures come and go. Nothing proves that
  the searches find a way.
- That such a trip takes the best course. When closures come and go, a detour of many kilometres may
  not be the very best, and nor may the part that a trip runs if it's cut short.
- The printed pages. The model drives each sheet by its lefts, rights and waits, and reads each
  notice back. Like the proof, it takes a driver to judge angles and distances exactly.
- That an update never changes a trip that has left.
- That handing out and withdrawing each update's pages leaves everyone with the full printout's
  directions and advice, for every trip that isn't over.
- Which trips are marked LONG DELAY, the exit code, and each page's date. These have examples, and no
  model.

The towns have bends, forks and sharp turns, routes that share stops, call at one twice or go round
in a circle, and duties of three trips. Half of them run through midnight. Their streets' names are
spaced in every way. Their closures are given by junctions, by side streets, by a list or as a whole
street, and some are added, removed or altered while the buses run. The notices and `--changes` are
also tried with 46 trips in a town, which makes for long lists of times. Streets with crescents, and
mistyped headings, are drawn at random in tests of their own.

A city of 90,000 junctions and 10,000 trips takes about a second with two closures, 35 seconds with
300, and two minutes when a flood cuts every route in two (test/city.sh, slow/worst_morning.sh).
The slowest morning that was tried took seven minutes: the same flood, with one bridge open until
09:00. In a town with uneven blocks, a trip that has to race across it to a closing bridge takes a
few seconds by itself (test/river.sh). `--changes` plans the day twice, and takes about twice as
long.
