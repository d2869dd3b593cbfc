pupil,name,household,class,from,to
101,Ana Diaz,H1,1A,,
102,Cy Okafor,H2,1A,,
201,Dev Park,H3,2A,2024-09-05,
301,Ben Diaz,H1,3B,,
