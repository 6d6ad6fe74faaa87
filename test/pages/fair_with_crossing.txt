DIVERSIONS: DISPATCHER'S SUMMARY
Friday 8 January 2027
==============================================================================
Trips changed: 0 of 4
Duties with a sheet: 0 of 2

Closures
--------
  - High Street between West Street and Mill Lane, 14:00 to 15:00 (fair): in
    the way of 0 trips
  - High Street between Mill Lane and Foundry Lane, 14:00 to 15:00 (fair): in
    the way of 0 trips
