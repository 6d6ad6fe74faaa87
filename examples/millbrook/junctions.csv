junction,east,north
H0,-400,0
H1,0,0
H2,400,0
H3,800,0
H4,1200,0
H5,1600,200
N1,0,250
N2,400,250
N3,800,250
N4,1200,250
N5,1200,650
S1,0,-400
S2,400,-400
S3,800,-400
S4,1200,-400
S5,400,-800
