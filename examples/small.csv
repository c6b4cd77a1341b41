name,parent,length,sew_bottom,sew_top,tolerance,mirrored
A,,4203.4,120,100,,yes
a1,A,1512.7,60,50,5,yes
a2,A,1506.2,60,50,5,yes
B,,4198.1,120,100,,yes
b1,B,1511.4,60,50,5,yes
b2,B,1431.9,60,50,3,yes
