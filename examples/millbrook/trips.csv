duty,driver,bus,route_id,departs
D1,Ann Okafor,double-decker,7-out,06:30
D1,Ann Okafor,double-decker,7-in,06:45
D1,Ann Okafor,double-decker,7-out,07:30
D1,Ann Okafor,double-decker,7-in,07:45
D1,Ann Okafor,double-decker,7-out,08:30
D1,Ann Okafor,double-decker,7-in,10:15
D2,Ben Hartley,single-decker,7-out,08:00
D2,Ben Hartley,single-decker,7-in,08:15
D2,Ben Hartley,single-decker,12-out,09:15
D2,Ben Hartley,single-decker,12-out,11:15
D3,Carys Wynn,single-decker,7-out,13:00
D3,Carys Wynn,single-decker,7-in,13:15
D3,Carys Wynn,single-decker,12-out,14:15
