# Bus diversion sheets

Turns the morning's road closures into a summary for the dispatcher, a turn-by-turn sheet for each
affected duty, and a notice for each stop that will be missed.

    stet build
    tmp/main examples/millbrook examples/closures.csv --date 2027-01-08

That prints [examples/pages.txt](examples/pages.txt). Form feeds separate the pages, so the output
can go straight to a printer. Part of a sheet:

       1. Call at Library (111) in High Street.
       2. After 200 m, leave your route: turn LEFT into Mill Lane.
       3. After 250 m, turn RIGHT into Canal Road.

`--date` is the date on the pages, and is today unless given. `--stop-worth METRES` is how much
detour is as bad as one missed stop, and is 500 unless given.

The exit code is 0 if all is well, 1 if the pages were printed but some trip has no way round, 2 for
a mistake in the input (nothing is printed), and 3 if the output couldn't be written.

## The closures

    street,between,and,from,until,reason
    High Street,Mill Lane,Foundry Lane,07:00,10:00,burst water main
    Park Road,,,,,resurfacing

Each end is a street that meets the closed one, or a junction. Leave both blank for the whole
street. A blank `from` or `until` is the start or the end of the day. Times run on past midnight, so
1 a.m. tonight is 25:00.

## The depot's folder

It has seven CSV files. Distances and heights are in metres.

| File | Columns | |
|-|-|-|
| junctions.csv | junction, east, north | Points on a flat grid. Put one at each bend too. |
| streets.csv | street, junctions, one_way, height_limit | The junctions in order. `one_way` is yes, no or blank. Give a bridge its own row. |
| banned_turns.csv | from, via, to | Three neighbouring junctions. |
| stops.csv | stop, name, from, to, metres | For buses going from one junction to the next, this far after the first. |
| routes.csv | id, route, towards, path | One row for each direction. The path `A 101@0 B C 102@3 D` calls at stop 101, and at stop 102 three minutes later. |
| buses.csv | bus, height | The kinds of bus. |
| trips.csv | duty, driver, bus, route_id, departs | Today's trips. |

This is the example, Millbrook:

                                            N5
                          3.9 m bridge      |
              N1--------N2========N3--------N4     Canal Road
              |         |         |         |   H5
    H0--------H1--------H2--------H3--------H4-'   High Street
              |         |         ^         |
              S1--------S2--------S3--------S4     Orchard Road
                        |
                        S5

## How sure it is

**Proved,** for every input that the program plans:
- A trip keeps its usual route exactly when that meets no closure in force. A diverted bus is never
  on a street while it's closed, since each course is checked, and planned again if it would be.
  Both go by the times that the program works out for the bus. On its route, those are proved to
  cover its timetable. Timing the junctions between stops, the detours and the delay carried from
  trip to trip is only tested.
- A stop's notice names a route exactly when one of its buses misses that stop. Each entry has the
  time that such a bus was due, and the nearest other stop, in a straight line, at which it calls.
  Laying that out as a page is only tested, and so is the stop suggested for a cancelled bus.
- A change of heading counts as left or right only if the new heading lies on that side. Forks, and
  the wording of the directions, are only tested.

**Checked on every run:** a diverted bus's course is an unbroken way along the map's streets, with no
banned turn and no bridge that's too low. The check is proved to test just that. If the search ever
failed it, the program would stop and print no pages.

**Only tested,** by examples and by a separate model on random towns: reading the files and placing
the closures; one-way streets; that a driver who follows the printed sheet drives the planned
course; and that, for closures that last all day, a trip runs from end to end if it can, by the
best course.

A city of 90,000 junctions and 10,000 trips takes under a second with two closures, 25 seconds with
300, and 80 seconds when a flood cuts every route in two (test/city.sh, slow/worst_morning.sh).
