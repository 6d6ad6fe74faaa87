DIVERSIONS: DISPATCHER'S SUMMARY
Friday 8 January 2027
==============================================================================
Trips changed: 1 of 1
Duties with a sheet: 1 of 1

ACTION NEEDED: No way round for 1 trip, marked CUT SHORT or CANCELLED below.
               The drivers are told to call control.

Closures
--------
  - High Street between Mill Lane and Foundry Lane, all day (resurfacing): in
    the way of 1 trip
  - Station Approach, 07:30 to 08:30 (gas leak): in the way of 1 trip

Duty D2: Ben Hartley
--------------------
  08:00  7 to Hospital  CUT SHORT, misses 2 stops

DIVERSION SHEET: DUTY D2, Ben Hartley
Friday 8 January 2027
==============================================================================
  08:00  7 to Hospital  DIVERSION 1, up to 2 min late

Never run early: that could take you into a street before it reopens.

DIVERSION 1: route 7 to Hospital
--------------------------------
Trips:   08:00
Closed:  High Street between Mill Lane and Foundry Lane, all day (resurfacing)
Closed:  Station Approach, 07:30 to 08:30 (gas leak)
Bus:     single-decker, 3.10 m high
Height:  Canal Road has a 3.90 m limit. In a taller bus, call control.
Misses:  Railway Station (101), Market Cross (121)

  START at Library (111) in High Street. Call control for the way there.

   1. Call at Library (111) in High Street.
   2. After 200 m, leave your route: turn LEFT into Mill Lane.
   3. After 250 m, turn RIGHT into Canal Road.
   4. After 400 m, turn RIGHT into Foundry Lane.
   5. After 250 m, turn LEFT into High Street.
   6. After 120 m, call at Town Hall (131). You're back on your route.

BUS STOP NOTICE: Railway Station (101) in Station Approach
Friday 8 January 2027
==============================================================================
Because of road closures, these buses will not call at this stop.

Route 7 to Hospital
-------------------
Due at:  08:00
         Please use Library (111) in High Street, about 550 m east of here.

Any other bus that's due here will call.

BUS STOP NOTICE: Market Cross (121) in High Street
Friday 8 January 2027
==============================================================================
Because of road closures, these buses will not call at this stop.

Route 7 to Hospital
-------------------
Due at:  08:04
         Please use Library (111) in High Street, about 350 m west of here.
         The bus leaves there 2 min earlier.

Any other bus that's due here will call.
