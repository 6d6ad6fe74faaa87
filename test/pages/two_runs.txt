DIVERSIONS: DISPATCHER'S SUMMARY
Friday 8 January 2027
==============================================================================
Trips changed: 10 of 11
Duties with a sheet: 1 of 1

Closures
--------
  - High Street between Mill Lane and Foundry Lane, 07:00 to 12:00
    (resurfacing): in the way of 5 trips
  - High Street between Mill Lane and Foundry Lane, 13:00 to 18:00
    (resurfacing): in the way of 5 trips

Duty D2: Ben Hartley
--------------------
  07:00  7 to Hospital  misses 1 stop, up to 2 min late
  08:00  7 to Hospital  misses 1 stop, up to 2 min late
  09:00  7 to Hospital  misses 1 stop, up to 2 min late
  10:00  7 to Hospital  misses 1 stop, up to 2 min late
  11:00  7 to Hospital  misses 1 stop, up to 2 min late
  13:00  7 to Hospital  misses 1 stop, up to 2 min late
  14:00  7 to Hospital  misses 1 stop, up to 2 min late
  15:00  7 to Hospital  misses 1 stop, up to 2 min late
  16:00  7 to Hospital  misses 1 stop, up to 2 min late
  17:00  7 to Hospital  misses 1 stop, up to 2 min late

DIVERSION SHEET: DUTY D2, Ben Hartley
Friday 8 January 2027
==============================================================================
  07:00  7 to Hospital  DIVERSION 1, up to 2 min late
  08:00  7 to Hospital  DIVERSION 1, up to 2 min late
  09:00  7 to Hospital  DIVERSION 1, up to 2 min late
  10:00  7 to Hospital  DIVERSION 1, up to 2 min late
  11:00  7 to Hospital  DIVERSION 1, up to 2 min late
  12:00  7 to Hospital  as usual
  13:00  7 to Hospital  DIVERSION 1, up to 2 min late
  14:00  7 to Hospital  DIVERSION 1, up to 2 min late
  15:00  7 to Hospital  DIVERSION 1, up to 2 min late
  16:00  7 to Hospital  DIVERSION 1, up to 2 min late
  17:00  7 to Hospital  DIVERSION 1, up to 2 min late

Never run early: that could take you into a street before it reopens.

DIVERSION 1: route 7 to Hospital
--------------------------------
Trips:   07:00, 08:00, 09:00, 10:00, 11:00, 13:00, 14:00, 15:00, 16:00, 17:00
Closed:  High Street between Mill Lane and Foundry Lane, 07:00 to 12:00
         (resurfacing)
Closed:  High Street between Mill Lane and Foundry Lane, 13:00 to 18:00
         (resurfacing)
Bus:     single-decker, 3.10 m high
Height:  Canal Road has a 3.90 m limit. In a taller bus, call control.
Misses:  Market Cross (121)

   1. Call at Library (111) in High Street.
   2. After 200 m, leave your route: turn LEFT into Mill Lane.
   3. After 250 m, turn RIGHT into Canal Road.
   4. After 400 m, turn RIGHT into Foundry Lane.
   5. After 250 m, turn LEFT into High Street.
   6. After 120 m, call at Town Hall (131). You're back on your route.

BUS STOP NOTICE: Market Cross (121) in High Street
Friday 8 January 2027
==============================================================================
Because of road closures, these buses will not call at this stop.

Route 7 to Hospital
-------------------
Due at:  07:04 to 11:04, 13:04 to 17:04
         Please use Library (111) in High Street, about 350 m west of here.
         The bus leaves there 2 min earlier.

Any other bus that's due here will call.
