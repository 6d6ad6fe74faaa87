DIVERSIONS: DISPATCHER'S SUMMARY
Friday 8 January 2027
==============================================================================
Trips changed: 5 of 6
Duties with a sheet: 1 of 2

ACTION NEEDED: No way round for 5 trips, marked CUT SHORT or CANCELLED below.
               The drivers are told to call control.

Closures
--------
  - Church Street, 09:00 to 14:00 (parade): in the way of 5 trips
  - Foundry Lane, 09:00 to 14:00 (parade): in the way of 5 trips
  - Canal Road, 09:00 to 14:00 (parade): in the way of 5 trips
  - East Street, 09:00 to 14:00 (parade): in the way of 5 trips

Duty D3: Carys Wynn
-------------------
  09:15  12 to College  CANCELLED
  10:15  12 to College  CANCELLED
  11:15  12 to College  CANCELLED
  12:15  12 to College  CANCELLED
  13:15  12 to College  CANCELLED

DIVERSION SHEET: DUTY D3, Carys Wynn
Friday 8 January 2027
==============================================================================
  09:15  12 to College  CANCELLED: call control
  10:15  12 to College  CANCELLED: call control
  11:15  12 to College  CANCELLED: call control
  12:15  12 to College  CANCELLED: call control
  13:15  12 to College  CANCELLED: call control

Never run early: that could take you into a street before it reopens.

BUS STOP NOTICE: Market Cross (121) in High Street
Friday 8 January 2027
==============================================================================
Because of road closures, these buses will not call at this stop.

Route 12 to College
-------------------
Due at:  09:20 to 13:20
         Cancelled. The nearest stop with all its usual buses is Market Cross
         (122) in High Street, close by.

Any other bus that's due here will call.

BUS STOP NOTICE: Orchard Estate (201) in Church Street
Friday 8 January 2027
==============================================================================
Because of road closures, these buses will not call at this stop.

Route 12 to College
-------------------
Due at:  09:15 to 13:15
         Cancelled. The nearest stop with all its usual buses is Market Cross
         (122) in High Street, about 770 m north of here.

Any other bus that's due here will call.

BUS STOP NOTICE: St Mary's Church (211) in Church Street
Friday 8 January 2027
==============================================================================
Because of road closures, these buses will not call at this stop.

Route 12 to College
-------------------
Due at:  09:18 to 13:18
         Cancelled. The nearest stop with all its usual buses is Market Cross
         (122) in High Street, about 210 m north-east of here.

Any other bus that's due here will call.

BUS STOP NOTICE: Old Foundry (221) in Foundry Lane
Friday 8 January 2027
==============================================================================
Because of road closures, these buses will not call at this stop.

Route 12 to College
-------------------
Due at:  09:22 to 13:22
         Cancelled. The nearest stop with all its usual buses is Town Hall
         (132) in High Street, about 180 m south-east of here.

Any other bus that's due here will call.

BUS STOP NOTICE: Canal Wharf (231) in Canal Road
Friday 8 January 2027
==============================================================================
Because of road closures, these buses will not call at this stop.

Route 12 to College
-------------------
Due at:  09:24 to 13:24
         Cancelled. The nearest stop with all its usual buses is Town Hall
         (132) in High Street, about 280 m south-west of here.

Any other bus that's due here will call.

BUS STOP NOTICE: College (241) in East Street
Friday 8 January 2027
==============================================================================
Because of road closures, these buses will not call at this stop.

Route 12 to College
-------------------
Due at:  09:26 to 13:26
         Cancelled. The nearest stop with all its usual buses is Hospital
         (142) in Hospital Road, about 550 m south-east of here.

Any other bus that's due here will call.
