from,via,to
H1,H2,S2
