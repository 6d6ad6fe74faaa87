DIVERSIONS: CHANGES SINCE THE FIRST PRINTOUT
Friday 8 January 2027, updated 09:30
==============================================================================
Trips changed: 3 of 13
Duties with a new sheet: 3 of 3

Closures
--------
  - Removed at 09:30: High Street between Mill Lane and Foundry Lane, 07:00 to
    10:00 (burst water main): in the way of 6 trips
  - Canal Road between Foundry Lane and East Street, 11:00 to 12:00 (crane
    lift): in the way of 1 trip
  - Added at 09:30: High Street between Mill Lane and Foundry Lane, 07:00 to
    13:10 (burst water main): in the way of 3 trips

Duty D1: Ann Okafor
-------------------
  10:15  7 to Railway Station  misses 2 stops, up to 3 min late

Duty D2: Ben Hartley
--------------------
  11:15  12 to College  misses 3 stops, up to 1 min late

Duty D3: Carys Wynn
-------------------
  13:00  7 to Hospital  misses 1 stop, up to 2 min late

DIVERSION SHEET: DUTY D1, Ann Okafor
Friday 8 January 2027, updated 09:30
==============================================================================
  06:30  7 to Hospital         as usual
  06:45  7 to Railway Station  as usual
  07:30  7 to Hospital         DIVERSION 1, up to 3 min late
  07:45  7 to Railway Station  DIVERSION 2, up to 3 min late
  08:30  7 to Hospital         DIVERSION 1, up to 3 min late
  10:15  7 to Railway Station  DIVERSION 2, up to 3 min late

Never run early: that could take you into a street before it reopens.

DIVERSION 1: route 7 to Hospital
--------------------------------
Trips:   07:30, 08:30
Closed:  High Street between Mill Lane and Foundry Lane, 07:00 to 10:00 (burst
         water main)
Bus:     double-decker, 4.40 m high
Misses:  Library (111), Market Cross (121)

   1. Call at Railway Station (101) in Station Approach.
   2. After 350 m, leave your route: turn RIGHT into West Street.
   3. After 400 m, turn LEFT into Orchard Road.
   4. After 800 m, turn LEFT into Park Road.
   5. After 400 m, turn RIGHT into High Street.
   6. After 120 m, call at Town Hall (131). You're back on your route.

DIVERSION 2: route 7 to Railway Station
---------------------------------------
Trips:   07:45, 10:15
Closed:  High Street between Mill Lane and Foundry Lane, 07:00 to 10:00 (burst
         water main)
Closed:  High Street between Mill Lane and Foundry Lane, 07:00 to 13:10 (burst
         water main)
Bus:     double-decker, 4.40 m high
Height:  East Street has a 4.80 m limit. In a taller bus, call control.
Misses:  Town Hall (132), Market Cross (122)

   1. Call at Hospital (142) in Hospital Road.
   2. After 397 m, leave your route: turn LEFT into East Street.
   3. After 400 m, turn RIGHT into Orchard Road.
   4. After 800 m, turn RIGHT into Church Street.
   5. After 400 m, turn LEFT into High Street.
   6. After 200 m, call at Library (112). You're back on your route.

DIVERSION SHEET: DUTY D2, Ben Hartley
Friday 8 January 2027, updated 09:30
==============================================================================
  08:00  7 to Hospital         DIVERSION 1, up to 2 min late
  08:15  7 to Railway Station  DIVERSION 2, up to 2 min late
  09:15  12 to College         DIVERSION 3
  11:15  12 to College         DIVERSION 4, up to 1 min late

Never run early: that could take you into a street before it reopens.

DIVERSION 1: route 7 to Hospital
--------------------------------
Trips:   08:00
Closed:  High Street between Mill Lane and Foundry Lane, 07:00 to 10:00 (burst
         water main)
Bus:     single-decker, 3.10 m high
Height:  Canal Road has a 3.90 m limit. In a taller bus, call control.
Misses:  Market Cross (121)

   1. Call at Library (111) in High Street.
   2. After 200 m, leave your route: turn LEFT into Mill Lane.
   3. After 250 m, turn RIGHT into Canal Road.
   4. After 400 m, turn RIGHT into Foundry Lane.
   5. After 250 m, turn LEFT into High Street.
   6. After 120 m, call at Town Hall (131). You're back on your route.

DIVERSION 2: route 7 to Railway Station
---------------------------------------
Trips:   08:15
Closed:  High Street between Mill Lane and Foundry Lane, 07:00 to 10:00 (burst
         water main)
Bus:     single-decker, 3.10 m high
Height:  Canal Road has a 3.90 m limit. In a taller bus, call control.
Misses:  Market Cross (122)

   1. Call at Town Hall (132) in High Street.
   2. After 120 m, leave your route: turn RIGHT into Foundry Lane.
   3. After 250 m, turn LEFT into Canal Road.
   4. After 400 m, turn LEFT into Mill Lane.
   5. After 250 m, turn RIGHT into High Street.
   6. After 200 m, call at Library (112). You're back on your route.

DIVERSION 3: route 12 to College
--------------------------------
Trips:   09:15
Closed:  High Street between Mill Lane and Foundry Lane, 07:00 to 10:00 (burst
         water main)
Bus:     single-decker, 3.10 m high
Height:  Canal Road has a 3.90 m limit. In a taller bus, call control.
Misses:  Market Cross (121), Old Foundry (221)

   1. Call at St Mary's Church (211) in Church Street.
   2. After 150 m, leave your route: go STRAIGHT ON into Mill Lane.
   3. After 250 m, turn RIGHT into Canal Road.
   4. After 650 m, call at Canal Wharf (231). You're back on your route.

DIVERSION 4: route 12 to College
--------------------------------
Trips:   11:15
Closed:  Canal Road between Foundry Lane and East Street, 11:00 to 12:00
         (crane lift)
Closed:  High Street between Mill Lane and Foundry Lane, 07:00 to 13:10 (burst
         water main)
Bus:     single-decker, 3.10 m high
Height:  Canal Road has a 3.90 m limit. In a taller bus, call control.
Misses:  Market Cross (121), Old Foundry (221), Canal Wharf (231)

   1. Call at St Mary's Church (211) in Church Street.
   2. After 150 m, leave your route: go STRAIGHT ON into Mill Lane.
   3. After 250 m, turn RIGHT into Canal Road.
   4. After 400 m, turn RIGHT into Foundry Lane.
   5. After 250 m, turn LEFT into High Street.
   6. After 400 m, turn LEFT into East Street.
   7. After 600 m, call at College (241). You're back on your route.

DIVERSION SHEET: DUTY D3, Carys Wynn
Friday 8 January 2027, updated 09:30
==============================================================================
  13:00  7 to Hospital         DIVERSION 1, up to 2 min late
  13:15  7 to Railway Station  as usual
  14:15  12 to College         as usual

Never run early: that could take you into a street before it reopens.

DIVERSION 1: route 7 to Hospital
--------------------------------
Trips:   13:00
Closed:  High Street between Mill Lane and Foundry Lane, 07:00 to 13:10 (burst
         water main)
Bus:     single-decker, 3.10 m high
Height:  Canal Road has a 3.90 m limit. In a taller bus, call control.
Misses:  Market Cross (121)

   1. Call at Library (111) in High Street.
   2. After 200 m, leave your route: turn LEFT into Mill Lane.
   3. After 250 m, turn RIGHT into Canal Road.
   4. After 400 m, turn RIGHT into Foundry Lane.
   5. After 250 m, turn LEFT into High Street.
   6. After 120 m, call at Town Hall (131). You're back on your route.

BUS STOP NOTICE: Market Cross (121) in High Street
Friday 8 January 2027, updated 09:30
==============================================================================
Because of road closures, these buses will not call at this stop.

Route 7 to Hospital
-------------------
Due at:  07:34, 08:34
         Please use Town Hall (131) in High Street, about 370 m east of here.
Due at:  08:04, 13:04
         Please use Library (111) in High Street, about 350 m west of here.
         The bus leaves there 2 min earlier.

Route 12 to College
-------------------
Due at:  09:20, 11:20
         Please use St Mary's Church (211) in Church Street, about 210 m
         south-west of here. The bus leaves there 2 min earlier.

Any other bus that's due here will call.

BUS STOP NOTICE: Market Cross (122) in High Street
Friday 8 January 2027, updated 09:30
==============================================================================
Because of road closures, these buses will not call at this stop.

Route 7 to Railway Station
--------------------------
Due at:  07:50, 08:20, 10:20
         Please use Library (112) in High Street, about 350 m west of here.

Any other bus that's due here will call.

BUS STOP NOTICE: Town Hall (132) in High Street
Friday 8 January 2027, updated 09:30
==============================================================================
Because of road closures, these buses will not call at this stop.

Route 7 to Railway Station
--------------------------
Due at:  07:48, 10:18
         Please use Hospital (142) in Hospital Road, about 660 m east of here.
         The bus leaves there 3 min earlier.

Any other bus that's due here will call.

BUS STOP NOTICE: Old Foundry (221) in Foundry Lane
Friday 8 January 2027, updated 09:30
==============================================================================
Because of road closures, these buses will not call at this stop.

Route 12 to College
-------------------
Due at:  09:22
         Please use Canal Wharf (231) in Canal Road, about 280 m north-east of
         here.
Due at:  11:22
         Please use St Mary's Church (211) in Church Street, about 490 m
         south-west of here. The bus leaves there 4 min earlier.

Any other bus that's due here will call.
