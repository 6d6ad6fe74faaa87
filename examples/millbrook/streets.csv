street,junctions,one_way,height_limit
Station Approach,H0 H1,,
High Street,H1 H2 H3 H4,,
Hospital Road,H4 H5,,
Canal Road,N1 N2,,
Canal Road,N2 N3,,3.9
Canal Road,N3 N4,,
Orchard Road,S1 S2 S3 S4,,
West Street,N1 H1 S1,,
Mill Lane,H2 N2,,
Church Street,H2 S2 S5,,
Foundry Lane,H3 N3,,
Park Road,S3 H3,yes,
East Street,N5 N4 H4 S4,,4.8
