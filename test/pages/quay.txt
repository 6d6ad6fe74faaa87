DIVERSIONS: DISPATCHER'S SUMMARY
Friday 8 January 2027
==============================================================================
Trips changed: 1 of 1
Duties with a sheet: 1 of 1

Closures
--------
  - Quay Road between junction B and junction A, from 07:35: in the way of 1
    trip
  - Quay Road between junction C and junction B, from 07:23: in the way of 1
    trip

Duty D2: Ben Hartley
--------------------
  07:23  1 to Lighthouse  misses 4 stops, up to 1 min late

DIVERSION SHEET: DUTY D2, Ben Hartley
Friday 8 January 2027
==============================================================================
  07:23  1 to Lighthouse  DIVERSION 1, up to 1 min late

Never run early: that could take you into a street before it reopens.

DIVERSION 1: route 1 to Lighthouse
----------------------------------
Trips:   07:23
Closed:  Quay Road between junction B and junction A, from 07:35
Closed:  Quay Road between junction C and junction B, from 07:23
Bus:     mini, 2.80 m high
Misses:  Quay (2) [visit 1 of 2], Lighthouse (3) [visit 1 of 2], Dairy (4),
         Dairy Gate (5)

   1. Call at East Hill (1) in East Hill.
   2. After 106 m, turn RIGHT into Quay Road.
   3. After 400 m, leave your route: turn RIGHT into Short Street.
   4. After 200 m, turn RIGHT into Cross Road.
   5. After 283 m, turn RIGHT into Park Street.
   6. After 168 m, call at Park (6). You're back on your route.

   1. Call at Fish Market (8) in Quay Road.
   2. After 30 m, leave your route: turn RIGHT into Short Street.
   3. After 200 m, turn LEFT into Cross Road (2 streets lead that way: take
      the 1st from the left).
   4. After 283 m, turn RIGHT into Quay Road.
   5. After 170 m, call at Quay (2) [visit 2 of 2]. You're back on your route.

BUS STOP NOTICE: Quay (2) in Quay Road
Friday 8 January 2027
==============================================================================
Because of road closures, these buses will not call at this stop.

Route 1 to Lighthouse
---------------------
Due at:  07:26
         Please use Lighthouse (3) in West Hill, about 70 m north-west of
         here. The bus ends its trip there.

Any other bus that's due here will call.

BUS STOP NOTICE: Lighthouse (3) in West Hill
Friday 8 January 2027
==============================================================================
Because of road closures, these buses will not call at this stop.

Route 1 to Lighthouse
---------------------
Due at:  07:26
         Please use Quay (2) in Quay Road, about 70 m south-east of here.

Any other bus that's due here will call.

BUS STOP NOTICE: Dairy (4) in Back Lane
Friday 8 January 2027
==============================================================================
Because of road closures, these buses will not call at this stop.

Route 1 to Lighthouse
---------------------
Due at:  07:28
         Please use Fish Market (8) in Quay Road, about 210 m south of here.

Any other bus that's due here will call.

BUS STOP NOTICE: Dairy Gate (5) in Back Lane
Friday 8 January 2027
==============================================================================
Because of road closures, these buses will not call at this stop.

Route 1 to Lighthouse
---------------------
Due at:  07:28
         Please use Fish Market (8) in Quay Road, about 210 m south of here.

Any other bus that's due here will call.
