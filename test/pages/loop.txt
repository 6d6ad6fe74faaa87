DIVERSIONS: DISPATCHER'S SUMMARY
Friday 8 January 2027
==============================================================================
Trips changed: 1 of 1
Duties with a sheet: 1 of 1

Closures
--------
  - West Street between junction H1 and junction S1, all day (trench): in the
    way of 1 trip

Duty D6: Fay Lund
-----------------
  09:00  9 to Library  misses 2 stops, up to 9 min late

DIVERSION SHEET: DUTY D6, Fay Lund
Friday 8 January 2027
==============================================================================
  09:00  9 to Library  DIVERSION 1, up to 9 min late

Never run early: that could take you into a street before it reopens.

DIVERSION 1: route 9 to Library
-------------------------------
Trips:   09:00
Closed:  West Street between junction H1 and junction S1, all day (trench)
Bus:     single-decker, 3.10 m high
Height:  Canal Road has a 3.90 m limit. In a taller bus, call control.
Misses:  Almshouses (271), Orchard Corner (272)

   1. Call at Library (112) in High Street [visit 1 of 2].
   2. After 200 m, leave your route: turn RIGHT into West Street.
   3. After 250 m, turn RIGHT into Canal Road.
   4. After 1,200 m, turn RIGHT into East Street.
   5. After 650 m, turn RIGHT into Orchard Road.
   6. After 800 m, turn RIGHT into Church Street.
   7. After 250 m, call at St Mary's Church (211). You're back on your route.

BUS STOP NOTICE: Almshouses (271) in West Street
Friday 8 January 2027
==============================================================================
Because of road closures, these buses will not call at this stop.

Route 9 to Library
------------------
Due at:  09:02
         Please use Library (112) in High Street, about 220 m north-east of
         here. The bus leaves there 2 min earlier.

Any other bus that's due here will call.

BUS STOP NOTICE: Orchard Corner (272) in Orchard Road
Friday 8 January 2027
==============================================================================
Because of road closures, these buses will not call at this stop.

Route 9 to Library
------------------
Due at:  09:04
         Please use St Mary's Church (211) in Church Street, about 320 m
         north-east of here.

Any other bus that's due here will call.
