DIVERSIONS: DISPATCHER'S SUMMARY
Friday 8 January 2027
==============================================================================
Trips changed: 2 of 2
Duties with a sheet: 1 of 1

ACTION NEEDED: 1 trip may run over 15 min late, marked LONG DELAY below.

Closures
--------
  - Main Street between Hill Road and Dale Road, all day (flood): in the way
    of 2 trips

Duty D1: Ann Okafor
-------------------
  08:00  1 to Square   misses 0 stops, up to 15 min late
  09:00  X1 to Square  LONG DELAY, misses 0 stops, up to 16 min late

DIVERSION SHEET: DUTY D1, Ann Okafor
Friday 8 January 2027
==============================================================================
  08:00  1 to Square   DIVERSION 1, up to 15 min late
  09:00  X1 to Square  DIVERSION 2, up to 16 min late

Never run early: that could take you into a street before it reopens.

DIVERSION 1: route 1 to Square
------------------------------
Trips:   08:00
Closed:  Main Street between Hill Road and Dale Road, all day (flood)
Bus:     single-decker, 3.10 m high
Misses:  no stops

   1. Call at Depot Gate (1) in Main Street.
   2. After 100 m, leave your route: turn LEFT into Hill Road.
   3. After 1,925 m, turn RIGHT into Top Road.
   4. After 400 m, turn RIGHT into Dale Road.
   5. After 1,925 m, turn LEFT into Main Street.
   6. After 100 m, call at Square (2). You're back on your route.

DIVERSION 2: route X1 to Square
-------------------------------
Trips:   09:00
Closed:  Main Street between Hill Road and Dale Road, all day (flood)
Bus:     single-decker, 3.10 m high
Misses:  no stops

   1. Call at Depot Gate (1) in Main Street.
   2. After 100 m, leave your route: turn LEFT into Hill Road.
   3. After 1,925 m, turn RIGHT into Top Road.
   4. After 400 m, turn RIGHT into Dale Road.
   5. After 1,925 m, turn LEFT into Main Street.
   6. After 100 m, call at Square (2). You're back on your route.
