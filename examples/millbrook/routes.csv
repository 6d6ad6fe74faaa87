id,route,towards,path
7-out,7,Hospital,H0 101@0 H1 111@2 H2 121@4 H3 131@6 H4 141@9 H5
7-in,7,Railway Station,H5 142@0 H4 132@3 H3 122@5 H2 112@7 H1 102@9 H0
12-out,12,College,S5 201@0 S2 211@3 H2 121@5 H3 221@7 N3 231@9 N4 241@11 N5
