DIVERSIONS: DISPATCHER'S SUMMARY
Friday 8 January 2027
==============================================================================
Trips changed: 2 of 4
Duties with a sheet: 1 of 2

Closures
--------
  - High Street between West Street and Foundry Lane, 14:00 to 15:00 (fair):
    in the way of 2 trips

Duty D5: Eve Marsh
------------------
  13:56  5 to College  misses 2 stops
  14:55  5 to College  misses 2 stops

DIVERSION SHEET: DUTY D5, Eve Marsh
Friday 8 January 2027
==============================================================================
  13:56  5 to College  DIVERSION 1
  14:55  5 to College  DIVERSION 1

Never run early: that could take you into a street before it reopens.

DIVERSION 1: route 5 to College
-------------------------------
Trips:   13:56, 14:55
Closed:  High Street between West Street and Foundry Lane, 14:00 to 15:00
         (fair)
Bus:     single-decker, 3.10 m high
Height:  East Street has a 4.80 m limit. In a taller bus, call control.
Misses:  St Mary's Church (211), Mill Yard (251)

   1. Call at Orchard Estate (201) in Church Street.
   2. After 350 m, leave your route: turn RIGHT into Orchard Road.
   3. After 400 m, turn LEFT into Park Road.
   4. After 400 m, go STRAIGHT ON into Foundry Lane.
   5. After 250 m, turn RIGHT into Canal Road.
   6. After 250 m, call at Canal Wharf (231). You're back on your route.

BUS STOP NOTICE: St Mary's Church (211) in Church Street
Friday 8 January 2027
==============================================================================
Because of road closures, these buses will not call at this stop.

Route 5 to College
------------------
Due at:  13:59, 14:58
         Please use Orchard Estate (201) in Church Street, about 600 m south
         of here. The bus leaves there 3 min earlier.

Any other bus that's due here will call.

BUS STOP NOTICE: Mill Yard (251) in Mill Lane
Friday 8 January 2027
==============================================================================
Because of road closures, these buses will not call at this stop.

Route 5 to College
------------------
Due at:  14:01, 15:00
         Please use Canal Wharf (231) in Canal Road, about 660 m east of here.

Any other bus that's due here will call.
