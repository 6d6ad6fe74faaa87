bus,height
single-decker,3.1
double-decker,4.4
