stop,name,from,to,metres
101,Railway Station,H0,H1,50
102,Railway Station,H1,H0,350
111,Library,H1,H2,200
112,Library,H2,H1,200
121,Market Cross,H2,H3,150
122,Market Cross,H3,H2,250
131,Town Hall,H3,H4,120
132,Town Hall,H4,H3,280
141,Hospital,H4,H5,400
142,Hospital,H5,H4,50
201,Orchard Estate,S5,S2,50
211,St Mary's Church,S2,H2,250
221,Old Foundry,H3,N3,130
231,Canal Wharf,N3,N4,250
241,College,N4,N5,350
