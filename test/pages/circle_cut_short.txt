DIVERSIONS: DISPATCHER'S SUMMARY
Friday 8 January 2027
==============================================================================
Trips changed: 1 of 1
Duties with a sheet: 1 of 1

ACTION NEEDED: No way round for 1 trip, marked CUT SHORT or CANCELLED below.
               The drivers are told to call control.

Closures
--------
  - East Street, all day (gas leak): in the way of 1 trip
  - Foundry Lane, all day (gas leak): in the way of 0 trips

Duty D4: Dev Patel
------------------
  07:00  C to Circle  CUT SHORT, misses 1 stop

DIVERSION SHEET: DUTY D4, Dev Patel
Friday 8 January 2027
==============================================================================
  07:00  C to Circle  DIVERSION 1

Never run early: that could take you into a street before it reopens.

DIVERSION 1: route C to Circle
------------------------------
Trips:   07:00
Closed:  East Street, all day (gas leak)
Bus:     single-decker, 3.10 m high
Misses:  Library (111) [visit 2 of 2]

  END at Town Hall (131) in High Street. Call control before you go on.

BUS STOP NOTICE: Library (111) in High Street
Friday 8 January 2027
==============================================================================
Because of road closures, these buses will not call at this stop.

Route C to Circle
-----------------
Due at:  07:14
         Please use Market Cross (121) in High Street, about 350 m east of
         here. The bus leaves there 12 min earlier.

Any other bus that's due here will call.
