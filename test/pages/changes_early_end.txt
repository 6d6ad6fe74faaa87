DIVERSIONS: CHANGES SINCE THE FIRST PRINTOUT
Friday 8 January 2027, updated 08:20
==============================================================================
Trips changed: 2 of 13
Duties with a new sheet: 1 of 3

Closures
--------
  - Removed at 08:20: High Street between Mill Lane and Foundry Lane, 07:00 to
    10:00 (burst water main): in the way of 4 trips
  - Canal Road between Foundry Lane and East Street, 11:00 to 12:00 (crane
    lift): in the way of 1 trip

Duty D1: Ann Okafor
-------------------
  08:30  7 to Hospital  as usual

Duty D2: Ben Hartley
--------------------
  09:15  12 to College  as usual

Withdraw
--------
  - Sheet for duty D1
  - Notice at Library (111) in High Street
  - Notice at Market Cross (121) in High Street

DIVERSION SHEET: DUTY D2, Ben Hartley
Friday 8 January 2027, updated 08:20
==============================================================================
  08:00  7 to Hospital         DIVERSION 1, up to 2 min late
  08:15  7 to Railway Station  DIVERSION 2, up to 2 min late
  09:15  12 to College         as usual
  11:15  12 to College         DIVERSION 3

Never run early: that could take you into a street before it reopens.

DIVERSION 1: route 7 to Hospital
--------------------------------
Trips:   08:00
Closed:  High Street between Mill Lane and Foundry Lane, 07:00 to 10:00 (burst
         water main)
Bus:     single-decker, 3.10 m high
Height:  Canal Road has a 3.90 m limit. In a taller bus, call control.
Misses:  Market Cross (121)

   1. Call at Library (111) in High Street.
   2. After 200 m, leave your route: turn LEFT into Mill Lane.
   3. After 250 m, turn RIGHT into Canal Road.
   4. After 400 m, turn RIGHT into Foundry Lane.
   5. After 250 m, turn LEFT into High Street.
   6. After 120 m, call at Town Hall (131). You're back on your route.

DIVERSION 2: route 7 to Railway Station
---------------------------------------
Trips:   08:15
Closed:  High Street between Mill Lane and Foundry Lane, 07:00 to 10:00 (burst
         water main)
Bus:     single-decker, 3.10 m high
Height:  Canal Road has a 3.90 m limit. In a taller bus, call control.
Misses:  Market Cross (122)

   1. Call at Town Hall (132) in High Street.
   2. After 120 m, leave your route: turn RIGHT into Foundry Lane.
   3. After 250 m, turn LEFT into Canal Road.
   4. After 400 m, turn LEFT into Mill Lane.
   5. After 250 m, turn RIGHT into High Street.
   6. After 200 m, call at Library (112). You're back on your route.

DIVERSION 3: route 12 to College
--------------------------------
Trips:   11:15
Closed:  Canal Road between Foundry Lane and East Street, 11:00 to 12:00
         (crane lift)
Bus:     single-decker, 3.10 m high
Height:  East Street has a 4.80 m limit. In a taller bus, call control.
Misses:  Old Foundry (221), Canal Wharf (231)

   1. Call at Market Cross (121) in High Street.
   2. After 250 m, leave your route: go STRAIGHT ON to stay on High Street.
   3. After 400 m, turn LEFT into East Street.
   4. After 600 m, call at College (241). You're back on your route.

BUS STOP NOTICE: Old Foundry (221) in Foundry Lane
Friday 8 January 2027, updated 08:20
==============================================================================
Because of road closures, these buses will not call at this stop.

Route 12 to College
-------------------
Due at:  11:22
         Please use Market Cross (121) in High Street, about 280 m south-west
         of here. The bus leaves there 2 min earlier.

Any other bus that's due here will call.
