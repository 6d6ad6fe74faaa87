DIVERSIONS: CHANGES SINCE 07:20
Friday 8 January 2027, updated 07:31
==============================================================================
Trips changed: 1 of 3
Duties with a new sheet: 1 of 1

Closures
--------
  - Removed at 07:31: High Street between Mill Lane and Foundry Lane, 07:00 to
    10:00 (burst water main): in the way of 1 trip

Duty D1: Ann Okafor
-------------------
  07:40  7 to Railway Station  as usual, up to 2 min late

Withdraw
--------
  - Notice at Market Cross (122) in High Street
  - Notice at Town Hall (132) in High Street

DIVERSION SHEET: DUTY D1, Ann Okafor
Friday 8 January 2027, updated 07:31
==============================================================================
  07:00  7 to Hospital         as usual
  07:30  7 to Hospital         DIVERSION 1, up to 3 min late
  07:40  7 to Railway Station  as usual, up to 2 min late

Never run early: that could take you into a street before it reopens.

DIVERSION 1: route 7 to Hospital
--------------------------------
Trips:   07:30
Closed:  High Street between Mill Lane and Foundry Lane, 07:00 to 10:00 (burst
         water main)
Bus:     double-decker, 4.40 m high
Misses:  Library (111), Market Cross (121)

   1. Call at Railway Station (101) in Station Approach.
   2. After 350 m, leave your route: turn RIGHT into West Street.
   3. After 400 m, turn LEFT into Orchard Road.
   4. After 800 m, turn LEFT into Park Road.
   5. After 400 m, turn RIGHT into High Street.
   6. After 120 m, call at Town Hall (131). You're back on your route.
