DIVERSIONS: DISPATCHER'S SUMMARY
Friday 8 January 2027
==============================================================================
Trips changed: 6 of 6
Duties with a sheet: 2 of 2

Closures
--------
  - High Street between Mill Lane and Foundry Lane, all day (resurfacing): in
    the way of 6 trips

Duty D1: Ann Okafor
-------------------
  07:00  7 to Hospital  misses 2 stops, up to 3 min late
  07:30  7 to Hospital  misses 2 stops, up to 3 min late
  08:00  7 to Hospital  misses 2 stops, up to 3 min late

Duty D2: Ben Hartley
--------------------
  11:00  7 to Hospital  misses 1 stop, up to 2 min late
  11:30  7 to Hospital  misses 1 stop, up to 2 min late
  12:00  7 to Hospital  misses 1 stop, up to 2 min late

DIVERSION SHEET: DUTY D1, Ann Okafor
Friday 8 January 2027
==============================================================================
  07:00  7 to Hospital  DIVERSION 1, up to 3 min late
  07:30  7 to Hospital  DIVERSION 1, up to 3 min late
  08:00  7 to Hospital  DIVERSION 1, up to 3 min late

Never run early: that could take you into a street before it reopens.

DIVERSION 1: route 7 to Hospital
--------------------------------
Trips:   07:00, 07:30, 08:00
Closed:  High Street between Mill Lane and Foundry Lane, all day (resurfacing)
Bus:     double-decker, 4.40 m high
Misses:  Library (111), Market Cross (121)

   1. Call at Railway Station (101) in Station Approach.
   2. After 350 m, leave your route: turn RIGHT into West Street.
   3. After 400 m, turn LEFT into Orchard Road.
   4. After 800 m, turn LEFT into Park Road.
   5. After 400 m, turn RIGHT into High Street.
   6. After 120 m, call at Town Hall (131). You're back on your route.

DIVERSION SHEET: DUTY D2, Ben Hartley
Friday 8 January 2027
==============================================================================
  11:00  7 to Hospital  DIVERSION 1, up to 2 min late
  11:30  7 to Hospital  DIVERSION 1, up to 2 min late
  12:00  7 to Hospital  DIVERSION 1, up to 2 min late

Never run early: that could take you into a street before it reopens.

DIVERSION 1: route 7 to Hospital
--------------------------------
Trips:   11:00, 11:30, 12:00
Closed:  High Street between Mill Lane and Foundry Lane, all day (resurfacing)
Bus:     single-decker, 3.10 m high
Height:  Canal Road has a 3.90 m limit. In a taller bus, call control.
Misses:  Market Cross (121)

   1. Call at Library (111) in High Street.
   2. After 200 m, leave your route: turn LEFT into Mill Lane.
   3. After 250 m, turn RIGHT into Canal Road.
   4. After 400 m, turn RIGHT into Foundry Lane.
   5. After 250 m, turn LEFT into High Street.
   6. After 120 m, call at Town Hall (131). You're back on your route.

BUS STOP NOTICE: Library (111) in High Street
Friday 8 January 2027
==============================================================================
Because of road closures, these buses will not call at this stop.

Route 7 to Hospital
-------------------
Due at:  07:02, 07:32, 08:02
         Please use Railway Station (101) in Station Approach, about 550 m
         west of here. The bus leaves there 2 min earlier.

Any other bus that's due here will call.

BUS STOP NOTICE: Market Cross (121) in High Street
Friday 8 January 2027
==============================================================================
Because of road closures, these buses will not call at this stop.

Route 7 to Hospital
-------------------
Due at:  07:04, 07:34, 08:04
         Please use Town Hall (131) in High Street, about 370 m east of here.
Due at:  11:04, 11:34, 12:04
         Please use Library (111) in High Street, about 350 m west of here.
         The bus leaves there 2 min earlier.

Any other bus that's due here will call.
