DIVERSIONS: DISPATCHER'S SUMMARY
Friday 8 January 2027
==============================================================================
Trips changed: 1 of 1
Duties with a sheet: 1 of 1

Closures
--------
  - High Street, 14:00 to 15:00 (parade): in the way of 1 trip

Duty D3: Carys Wynn
-------------------
  14:15  12 to College  misses 3 stops, up to 2 min late

DIVERSION SHEET: DUTY D3, Carys Wynn
Friday 8 January 2027
==============================================================================
  14:15  12 to College  DIVERSION 1, up to 2 min late

Never run early: that could take you into a street before it reopens.

DIVERSION 1: route 12 to College
--------------------------------
Trips:   14:15
Closed:  High Street, 14:00 to 15:00 (parade)
Bus:     single-decker, 3.10 m high
Height:  Canal Road has a 3.90 m limit. In a taller bus, call control.
Misses:  St Mary's Church (211), Market Cross (121), Old Foundry (221)

   1. Call at Orchard Estate (201) in Church Street.
   2. After 350 m, leave your route: turn LEFT into Orchard Road.
   3. After 400 m, turn RIGHT into West Street.
   4. After 650 m, turn RIGHT into Canal Road.
   5. After 1,050 m, call at Canal Wharf (231). You're back on your route.

BUS STOP NOTICE: Market Cross (121) in High Street
Friday 8 January 2027
==============================================================================
Because of road closures, these buses will not call at this stop.

Route 12 to College
-------------------
Due at:  14:20
         Please use Canal Wharf (231) in Canal Road, about 560 m north-east of
         here.

Any other bus that's due here will call.

BUS STOP NOTICE: St Mary's Church (211) in Church Street
Friday 8 January 2027
==============================================================================
Because of road closures, these buses will not call at this stop.

Route 12 to College
-------------------
Due at:  14:18
         Please use Orchard Estate (201) in Church Street, about 600 m south
         of here. The bus leaves there 3 min earlier.

Any other bus that's due here will call.

BUS STOP NOTICE: Old Foundry (221) in Foundry Lane
Friday 8 January 2027
==============================================================================
Because of road closures, these buses will not call at this stop.

Route 12 to College
-------------------
Due at:  14:22
         Please use Canal Wharf (231) in Canal Road, about 280 m north-east of
         here.

Any other bus that's due here will call.
