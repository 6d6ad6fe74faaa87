DIVERSIONS: CHANGES SINCE THE FIRST PRINTOUT
Friday 8 January 2027, updated 11:00
==============================================================================
Trips changed: 0 of 1
Duties with a new sheet: 0 of 1

Closures
--------
  - Removed at 11:00: Station Approach, 12:00 to 16:00 (resurfacing): in the
    way of 0 trips
  - Added at 11:00: Station Approach, 12:00 to 14:00 (resurfacing): in the way
    of 1 trip
