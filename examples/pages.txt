DIVERSIONS: DISPATCHER'S SUMMARY
Friday 8 January 2027
==============================================================================
Trips changed: 7 of 13
Duties with a sheet: 2 of 3

Closures
--------
  - High Street between Mill Lane and Foundry Lane, 07:00 to 10:00 (burst
    water main): in the way of 6 trips
  - Canal Road between Foundry Lane and East Street, 11:00 to 12:00 (crane
    lift): in the way of 1 trip

Duty D1: Ann Okafor
-------------------
  07:30  7 to Hospital         misses 2 stops, up to 3 min late
  07:45  7 to Railway Station  misses 2 stops, up to 3 min late
  08:30  7 to Hospital         misses 2 stops, up to 3 min late

Duty D2: Ben Hartley
--------------------
  08:00  7 to Hospital         misses 1 stop, up to 2 min late
  08:15  7 to Railway Station  misses 1 stop, up to 2 min late
  09:15  12 to College         misses 2 stops
  11:15  12 to College         misses 2 stops
