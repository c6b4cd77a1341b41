material,sew_bottom,sew_top,waste,stock
PPSL 200,120,100,20,250
PPSL 120,60,50,15,8
PPSL 70,60,50,15,40.5
