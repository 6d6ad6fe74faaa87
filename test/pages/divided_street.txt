DIVERSIONS: DISPATCHER'S SUMMARY
Friday 8 January 2027
==============================================================================
Trips changed: 1 of 1
Duties with a sheet: 1 of 1

Closures
--------
  - Canal Road between junction N3 and junction N4, 11:00 to 12:00 (crane
    lift): in the way of 1 trip

Duty D2: Ben Hartley
--------------------
  11:15  12 to College  misses 2 stops

DIVERSION SHEET: DUTY D2, Ben Hartley
Friday 8 January 2027
==============================================================================
  11:15  12 to College  DIVERSION 1

Never run early: that could take you into a street before it reopens.

DIVERSION 1: route 12 to College
--------------------------------
Trips:   11:15
Closed:  Canal Road between junction N3 and junction N4, 11:00 to 12:00 (crane
         lift)
Bus:     single-decker, 3.10 m high
Height:  East Street has a 4.80 m limit. In a taller bus, call control.
Misses:  Old Foundry (221), Canal Wharf (231)

   1. Call at Market Cross (121) in High Street.
   2. After 250 m, leave your route: go STRAIGHT ON to stay on High Street.
   3. After 400 m, turn LEFT into East Street.
   4. After 600 m, call at College (241). You're back on your route.

BUS STOP NOTICE: Old Foundry (221) in Foundry Lane
Friday 8 January 2027
==============================================================================
Because of road closures, these buses will not call at this stop.

Route 12 to College
-------------------
Due at:  11:22
         Please use Market Cross (121) in High Street, about 280 m south-west
         of here. The bus leaves there 2 min earlier.

Any other bus that's due here will call.

BUS STOP NOTICE: Canal Wharf (231) in Canal Road
Friday 8 January 2027
==============================================================================
Because of road closures, these buses will not call at this stop.

Route 12 to College
-------------------
Due at:  11:24
         Please use College (241) in East Street, about 380 m north-east of
         here. The bus ends its trip there.

Any other bus that's due here will call.
