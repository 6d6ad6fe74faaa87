DIVERSIONS: DISPATCHER'S SUMMARY
Friday 8 January 2027
==============================================================================
Trips changed: 4 of 4
Duties with a sheet: 2 of 2

ACTION NEEDED: No way round for 1 trip, marked CUT SHORT or CANCELLED below.
               The drivers are told to call control.

ACTION NEEDED: 2 trips may run over 15 min late, marked LONG DELAY below.

Closures
--------
  - Main Street between Hill Road and Dale Road, all day (flood): in the way
    of 4 trips

Duty D1: Ann Okafor
-------------------
  08:00  1 to Square   misses 0 stops, up to 15 min late
  08:17  1 to Square   LONG DELAY, misses 0 stops, up to 16 min late
  10:00  X1 to Square  LONG DELAY, misses 0 stops, up to 16 min late

Duty D2: Ben Hartley
--------------------
  08:00  2 to School  CUT SHORT, misses 1 stop

DIVERSION SHEET: DUTY D1, Ann Okafor
Friday 8 January 2027
==============================================================================
  08:00  1 to Square   DIVERSION 1, up to 15 min late
  08:17  1 to Square   DIVERSION 1, up to 16 min late
  10:00  X1 to Square  DIVERSION 2, up to 16 min late

Never run early: that could take you into a street before it reopens.

DIVERSION 1: route 1 to Square
------------------------------
Trips:   08:00, 08:17
Closed:  Main Street between Hill Road and Dale Road, all day (flood)
Bus:     single-decker, 3.10 m high
Misses:  no stops

   1. Call at Depot Gate (1) in Main Street.
   2. After 100 m, leave your route: turn LEFT into Hill Road.
   3. After 1,925 m, turn RIGHT into Top Road.
   4. After 400 m, turn RIGHT into Dale Road.
   5. After 1,925 m, turn LEFT into Main Street.
   6. After 100 m, call at Square (2). You're back on your route.

DIVERSION 2: route X1 to Square
-------------------------------
Trips:   10:00
Closed:  Main Street between Hill Road and Dale Road, all day (flood)
Bus:     single-decker, 3.10 m high
Misses:  no stops

   1. Call at Depot Gate (1) in Main Street.
   2. After 100 m, leave your route: turn LEFT into Hill Road.
   3. After 1,925 m, turn RIGHT into Top Road.
   4. After 400 m, turn RIGHT into Dale Road.
   5. After 1,925 m, turn LEFT into Main Street.
   6. After 100 m, call at Square (2). You're back on your route.

DIVERSION SHEET: DUTY D2, Ben Hartley
Friday 8 January 2027
==============================================================================
  08:00  2 to School  DIVERSION 1

Never run early: that could take you into a street before it reopens.

DIVERSION 1: route 2 to School
------------------------------
Trips:   08:00
Closed:  Main Street between Hill Road and Dale Road, all day (flood)
Bus:     single-decker, 3.10 m high
Misses:  School (5)

  END at Chapel (4) in Ferry Lane. Call control before you go on.

BUS STOP NOTICE: School (5) in Ferry Lane
Friday 8 January 2027
==============================================================================
Because of road closures, these buses will not call at this stop.

Route 2 to School
-----------------
Due at:  08:03
         Please use Chapel (4) in Ferry Lane, about 400 m south of here. The
         bus ends its trip there.

Any other bus that's due here will call.
