DIVERSIONS: DISPATCHER'S SUMMARY
Friday 8 January 2027
==============================================================================
Trips changed: 1 of 1
Duties with a sheet: 1 of 1

Closures
--------
  - High Street along junctions H1 H2 H3, 14:00 to 15:00 (parade): in the way
    of 1 trip
  - High Street along junctions H1 R H2, 14:00 to 15:00 (parade): in the way
    of 0 trips

Duty D3: Carys Wynn
-------------------
  14:15  12 to College  misses 2 stops

DIVERSION SHEET: DUTY D3, Carys Wynn
Friday 8 January 2027
==============================================================================
  14:15  12 to College  DIVERSION 1

Never run early: that could take you into a street before it reopens.

DIVERSION 1: route 12 to College
--------------------------------
Trips:   14:15
Closed:  High Street along junctions H1 H2 H3, 14:00 to 15:00 (parade)
Bus:     single-decker, 3.10 m high
Height:  East Street has a 4.80 m limit. In a taller bus, call control.
Misses:  St Mary's Church (211), Market Cross (121)

   1. Call at Orchard Estate (201) in Church Street.
   2. After 350 m, leave your route: turn RIGHT into Orchard Road.
   3. After 400 m, turn LEFT into Park Road.
   4. After 400 m, go STRAIGHT ON into Foundry Lane.
   5. After 130 m, call at Old Foundry (221). You're back on your route.

BUS STOP NOTICE: Market Cross (121) in High Street
Friday 8 January 2027
==============================================================================
Because of road closures, these buses will not call at this stop.

Route 12 to College
-------------------
Due at:  14:20
         Please use Old Foundry (221) in Foundry Lane, about 280 m north-east
         of here.

Any other bus that's due here will call.

BUS STOP NOTICE: St Mary's Church (211) in Church Street
Friday 8 January 2027
==============================================================================
Because of road closures, these buses will not call at this stop.

Route 12 to College
-------------------
Due at:  14:18
         Please use Old Foundry (221) in Foundry Lane, about 490 m north-east
         of here.

Any other bus that's due here will call.
