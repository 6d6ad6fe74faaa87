DIVERSIONS: DISPATCHER'S SUMMARY
Friday 8 January 2027, updated 14:58
==============================================================================
Trips changed: 1 of 1
Duties with a sheet: 1 of 1

ACTION NEEDED: Call Carys Wynn, duty D3, on the 14:57 12 to College. After St
               Mary's Church (211), due 15:00, it may meet High Street between
               West Street and Foundry Lane, 14:00 to 15:01 (fair).

Closures
--------
  - High Street between Mill Lane and Foundry Lane, all day (gas leak): in the
    way of 1 trip
  - Removed at 14:58: High Street between West Street and Foundry Lane, 14:00
    to 15:00 (fair): in the way of 0 trips
  - Added at 14:58: High Street between West Street and Foundry Lane, 14:00 to
    15:01 (fair): in the way of 0 trips

Duty D3: Carys Wynn
-------------------
  14:57  12 to College  misses 2 stops

DIVERSION SHEET: DUTY D3, Carys Wynn
Friday 8 January 2027, updated 14:58
==============================================================================
  14:57  12 to College  DIVERSION 1

Never run early: that could take you into a street before it reopens.

DIVERSION 1: route 12 to College
--------------------------------
Trips:   14:57
Closed:  High Street between Mill Lane and Foundry Lane, all day (gas leak)
Bus:     single-decker, 3.10 m high
Height:  Canal Road has a 3.90 m limit. In a taller bus, call control.
Misses:  Market Cross (121), Old Foundry (221)

   1. Call at St Mary's Church (211) in Church Street.
   2. After 150 m, leave your route: go STRAIGHT ON into Mill Lane.
   3. After 250 m, turn RIGHT into Canal Road.
   4. After 650 m, call at Canal Wharf (231). You're back on your route.

BUS STOP NOTICE: Market Cross (121) in High Street
Friday 8 January 2027, updated 14:58
==============================================================================
Because of road closures, these buses will not call at this stop.

Route 12 to College
-------------------
Due at:  15:02
         Please use St Mary's Church (211) in Church Street, about 210 m
         south-west of here. The bus leaves there 2 min earlier.

Any other bus that's due here will call.

BUS STOP NOTICE: Old Foundry (221) in Foundry Lane
Friday 8 January 2027, updated 14:58
==============================================================================
Because of road closures, these buses will not call at this stop.

Route 12 to College
-------------------
Due at:  15:04
         Please use Canal Wharf (231) in Canal Road, about 280 m north-east of
         here.

Any other bus that's due here will call.
