DIVERSIONS: CHANGES SINCE THE FIRST PRINTOUT
Friday 8 January 2027, updated 09:18
==============================================================================
Trips changed: 1 of 4
Duties with a new sheet: 1 of 4

ACTION NEEDED: Call Ben Hartley, duty D2, on the 09:10 12 to College. After
               Old Foundry (221), due 09:17, it may meet Canal Road between
               Foundry Lane and East Street, 09:00 to 12:00 (fire).

ACTION NEEDED: Call Ann Okafor, duty D1, on the 09:15 12 to College. After Old
               Foundry (221), due 09:22, it may meet Canal Road between
               Foundry Lane and East Street, 09:00 to 12:00 (fire).

Closures
--------
  - Added at 09:18: Canal Road between Foundry Lane and East Street, 09:00 to
    12:00 (fire): in the way of 1 trip

Duty D4: Dev Rao
----------------
  09:18  12 to College  misses 2 stops

DIVERSION SHEET: DUTY D4, Dev Rao
Friday 8 January 2027, updated 09:18
==============================================================================
  09:18  12 to College  DIVERSION 1

Never run early: that could take you into a street before it reopens.

DIVERSION 1: route 12 to College
--------------------------------
Trips:   09:18
Closed:  Canal Road between Foundry Lane and East Street, 09:00 to 12:00
         (fire)
Bus:     single-decker, 3.10 m high
Height:  East Street has a 4.80 m limit. In a taller bus, call control.
Misses:  Old Foundry (221), Canal Wharf (231)

   1. Call at Market Cross (121) in High Street.
   2. After 250 m, leave your route: go STRAIGHT ON to stay on High Street.
   3. After 400 m, turn LEFT into East Street.
   4. After 600 m, call at College (241). You're back on your route.

BUS STOP NOTICE: Old Foundry (221) in Foundry Lane
Friday 8 January 2027, updated 09:18
==============================================================================
Because of road closures, these buses will not call at this stop.

Route 12 to College
-------------------
Due at:  09:25
         Please use Market Cross (121) in High Street, about 280 m south-west
         of here. The bus leaves there 2 min earlier.

Any other bus that's due here will call.

BUS STOP NOTICE: Canal Wharf (231) in Canal Road
Friday 8 January 2027, updated 09:18
==============================================================================
Because of road closures, these buses will not call at this stop.

Route 12 to College
-------------------
Due at:  09:27
         Please use College (241) in East Street, about 380 m north-east of
         here. The bus ends its trip there.

Any other bus that's due here will call.
