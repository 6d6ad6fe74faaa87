DIVERSIONS: DISPATCHER'S SUMMARY
Friday 8 January 2027
==============================================================================
Trips changed: 1 of 1
Duties with a sheet: 1 of 1

Closures
--------
  - Canal Road, all day (resurfacing): in the way of 0 trips
  - High Street between Mill Lane and Foundry Lane, 07:00 to 10:00 (burst
    water main): in the way of 1 trip

Duty D2: Ben Hartley
--------------------
  08:00  7 to Hospital  misses 2 stops, up to 3 min late

DIVERSION SHEET: DUTY D2, Ben Hartley
Friday 8 January 2027
==============================================================================
  08:00  7 to Hospital  DIVERSION 1, up to 3 min late

Never run early: that could take you into a street before it reopens.

DIVERSION 1: route 7 to Hospital
--------------------------------
Trips:   08:00
Closed:  High Street between Mill Lane and Foundry Lane, 07:00 to 10:00 (burst
         water main)
Bus:     single-decker, 3.10 m high
Misses:  Library (111), Market Cross (121)

   1. Call at Railway Station (101) in Station Approach.
   2. After 350 m, leave your route: turn RIGHT into West Street.
   3. After 400 m, turn LEFT into Orchard Road.
   4. After 800 m, turn LEFT into Park Road.
   5. After 400 m, turn RIGHT into High Street.
   6. After 120 m, call at Town Hall (131). You're back on your route.

BUS STOP NOTICE: Library (111) in High Street
Friday 8 January 2027
==============================================================================
Because of road closures, these buses will not call at this stop.

Route 7 to Hospital
-------------------
Due at:  08:02
         Please use Railway Station (101) in Station Approach, about 550 m
         west of here. The bus leaves there 2 min earlier.

Any other bus that's due here will call.

BUS STOP NOTICE: Market Cross (121) in High Street
Friday 8 January 2027
==============================================================================
Because of road closures, these buses will not call at this stop.

Route 7 to Hospital
-------------------
Due at:  08:04
         Please use Town Hall (131) in High Street, about 370 m east of here.

Any other bus that's due here will call.
