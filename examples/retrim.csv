name,parent,length,sew_bottom,sew_top,tolerance,mirrored,fixed_cut
A,,4203.4,120,100,,yes,4420
a1,A,1512.7,60,50,5,yes,1625
a2,A,1521.2,60,50,5,yes,
B,,4198.1,120,100,,yes,4420
b1,B,1511.4,60,50,5,yes,1620
b2,B,1431.9,60,50,3,yes,1540
