DIVERSIONS: DISPATCHER'S SUMMARY
Friday 8 January 2027
==============================================================================
Trips changed: 1 of 1
Duties with a sheet: 1 of 1

Closures
--------
  - Canal Road between Mill Lane and East Street, all day (resurfacing): in
    the way of 1 trip
  - High Street between West Street and Mill Lane, from 07:15 (market): in the
    way of 1 trip

Duty D4: Dev Rao
----------------
  07:00  C to Circle  misses 0 stops, up to 1 min late

DIVERSION SHEET: DUTY D4, Dev Rao
Friday 8 January 2027
==============================================================================
  07:00  C to Circle  DIVERSION 1, up to 1 min late

Never run early: that could take you into a street before it reopens.

DIVERSION 1: route C to Circle
------------------------------
Trips:   07:00
Closed:  Canal Road between Mill Lane and East Street, all day (resurfacing)
Closed:  High Street between West Street and Mill Lane, from 07:15 (market)
Bus:     single-decker, 3.10 m high
Height:  East Street has a 4.80 m limit. In a taller bus, call control.
Misses:  no stops

   1. Call at Town Hall (131) in High Street.
   2. After 280 m, leave your route: turn RIGHT into East Street.
   3. After 400 m, turn RIGHT into Orchard Road.
   4. After 1,200 m, turn RIGHT into West Street.
   5. After 400 m, turn RIGHT into High Street.
   6. After 200 m, call at Library (111) [visit 2 of 2]. You're back on your
      route.
