DIVERSIONS: DISPATCHER'S SUMMARY
Friday 8 January 2027
==============================================================================
Trips changed: 1 of 1
Duties with a sheet: 1 of 1

Closures
--------
  - High Street between Mill Lane and Foundry Lane, all day (resurfacing): in
    the way of 1 trip

Duty D2: Ben Hartley
--------------------
  08:00  7 to Hospital  misses 1 stop

DIVERSION SHEET: DUTY D2, Ben Hartley
Friday 8 January 2027
==============================================================================
  08:00  7 to Hospital  DIVERSION 1

Never run early: that could take you into a street before it reopens.

DIVERSION 1: route 7 to Hospital
--------------------------------
Trips:   08:00
Closed:  High Street between Mill Lane and Foundry Lane, all day (resurfacing)
Bus:     single-decker, 3.10 m high
Misses:  Market Cross (121)

   1. Call at Library (111) in High Street.
   2. After 200 m, leave your route: keep LEFT into Tanner Row.
   3. After 448 m, bear LEFT into High Street.
   4. After 120 m, call at Town Hall (131). You're back on your route.

BUS STOP NOTICE: Market Cross (121) in High Street
Friday 8 January 2027
==============================================================================
Because of road closures, these buses will not call at this stop.

Route 7 to Hospital
-------------------
Due at:  08:04
         Please use Library (111) in High Street, about 350 m west of here.
         The bus leaves there 2 min earlier.

Any other bus that's due here will call.
