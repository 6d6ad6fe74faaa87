DIVERSIONS: DISPATCHER'S SUMMARY
Friday 8 January 2027
==============================================================================
Trips changed: 2 of 2
Duties with a sheet: 1 of 1

ACTION NEEDED: No way round for 1 trip, marked CUT SHORT or CANCELLED below.
               The drivers are told to call control.

Closures
--------
  - High Street between Mill Lane and Foundry Lane, all day (resurfacing): in
    the way of 2 trips

Duty D4: Dev Rao
----------------
  07:00  8 to Market Cross  CANCELLED
  08:00  9 to Circle        misses 0 stops

DIVERSION SHEET: DUTY D4, Dev Rao
Friday 8 January 2027
==============================================================================
  07:00  8 to Market Cross  CANCELLED: call control
  08:00  9 to Circle        DIVERSION 1

Never run early: that could take you into a street before it reopens.

DIVERSION 1: route 9 to Circle
------------------------------
Trips:   08:00
Closed:  High Street between Mill Lane and Foundry Lane, all day (resurfacing)
Bus:     single-decker, 3.10 m high
Misses:  no stops

   1. Call at Library (111) in High Street [visit 1 of 2].
   2. After 200 m, leave your route: turn LEFT into Mill Lane.
   3. After 250 m, turn LEFT into Canal Road.
   4. After 400 m, turn LEFT into West Street.
   5. After 250 m, turn LEFT into High Street.
   6. After 200 m, call at Library (111) [visit 2 of 2]. You're back on your
      route.

BUS STOP NOTICE: Library (111) in High Street
Friday 8 January 2027
==============================================================================
Because of road closures, these buses will not call at this stop.

Route 8 to Market Cross
-----------------------
Due at:  07:00, 07:08
         Cancelled.

Any other bus that's due here will call.

BUS STOP NOTICE: Market Cross (121) in High Street
Friday 8 January 2027
==============================================================================
Because of road closures, these buses will not call at this stop.

Route 8 to Market Cross
-----------------------
Due at:  07:10
         Cancelled.

Any other bus that's due here will call.
