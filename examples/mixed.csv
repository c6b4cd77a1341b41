name,parent,length,sew_bottom,sew_top,tolerance,mirrored,material
A,,4203.4,,,,yes,PPSL 200
a1,A,1512.7,,,5,yes,PPSL 120
a2,A,1506.2,,,5,yes,PPSL 120
B,,4198.1,,,,yes,PPSL 200
b1,B,1511.4,,,5,yes,PPSL 70
b2,B,1431.9,,70,3,yes,PPSL 120
