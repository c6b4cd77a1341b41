name,parent,length,sew_bottom,sew_top,tolerance,mirrored
AR1,,4323.4,120,100,,yes
AM1,AR1,1937.5,80,80,,yes
A1,AM1,1049.7,60,50,5,yes
A2,AM1,1034.9,60,50,5,yes
AM2,AR1,1898.0,80,80,,yes
A3,AM2,1051.4,60,50,5,yes
A4,AM2,1019.2,60,50,5,yes
AR2,,4207.0,120,100,,yes
AM3,AR2,1929.0,80,80,,yes
A5,AM3,1050.9,60,50,5,yes
A6,AM3,991.8,60,50,5,yes
AM4,AR2,1802.6,80,80,,yes
A7,AM4,1043.1,60,50,5,yes
A8,AM4,956.4,60,50,5,yes
AR3,,3959.5,120,100,,yes
AM5,AR3,1870.6,80,80,,yes
A9,AM5,1028.1,60,50,5,yes
A10,AM5,913.4,60,50,5,yes
AM6,AR3,1644.4,80,80,,yes
A11,AM6,1004.7,60,50,5,yes
A12,AM6,861.3,60,50,5,yes
BR1,,4292.1,120,100,,yes
BM1,BR1,1923.5,80,80,,yes
B1,BM1,1040.1,60,50,5,yes
B2,BM1,1030.1,60,50,5,yes
BM2,BR1,1885.5,80,80,,yes
B3,BM2,1045.0,60,50,5,yes
B4,BM2,1011.7,60,50,5,yes
BR2,,4181.1,120,100,,yes
BM3,BR2,1914.6,80,80,,yes
B5,BM3,1043.8,60,50,5,yes
B6,BM3,986.3,60,50,5,yes
BM4,BR2,1794.6,80,80,,yes
B7,BM4,1035.1,60,50,5,yes
B8,BM4,953.6,60,50,5,yes
BR3,,3944.1,120,100,,yes
BM5,BR3,1857.2,80,80,,yes
B9,BM5,1021.3,60,50,5,yes
B10,BM5,910.9,60,50,5,yes
BM6,BR3,1642.6,80,80,,yes
B11,BM6,998.6,60,50,5,yes
B12,BM6,860.9,60,50,5,yes
CR1,,4304.6,120,100,,yes
CM1,CR1,1929.3,80,80,,yes
C1,CM1,1043.1,60,50,5,yes
C2,CM1,1032.7,60,50,5,yes
CM2,CR1,1890.3,80,80,,yes
C3,CM2,1047.6,60,50,5,yes
C4,CM2,1014.6,60,50,5,yes
CR2,,4191.7,120,100,,yes
CM3,CR2,1920.7,80,80,,yes
C5,CM3,1046.4,60,50,5,yes
C6,CM3,988.7,60,50,5,yes
CM4,CR2,1797.8,80,80,,yes
C7,CM4,1038.5,60,50,5,yes
C8,CM4,954.5,60,50,5,yes
CR3,,3950.0,120,100,,yes
CM5,CR3,1862.1,80,80,,yes
C9,CM5,1023.4,60,50,5,yes
C10,CM5,912.1,60,50,5,yes
CM6,CR3,1643.4,80,80,,yes
C11,CM6,1002.0,60,50,5,yes
C12,CM6,860.8,60,50,5,yes
KR1,,4369.8,120,100,,yes
KM1,KR1,1959.4,80,80,,yes
K1,KM1,1060.2,60,50,5,yes
K2,KM1,1046.0,60,50,5,yes
KM2,KR1,1915.5,80,80,,yes
K3,KM2,1065.7,60,50,5,yes
K4,KM2,1025.6,60,50,5,yes
KR2,,4246.4,120,100,,yes
KM3,KR2,1951.6,80,80,,yes
K5,KM3,1063.4,60,50,5,yes
K6,KM3,999.2,60,50,5,yes
KM4,KR2,1814.0,80,80,,yes
K7,KM4,1053.0,60,50,5,yes
K8,KM4,962.7,60,50,5,yes
KR3,,3982.1,120,100,,yes
KM5,KR3,1887.9,80,80,,yes
K9,KM5,1038.8,60,50,5,yes
K10,KM5,916.3,60,50,5,yes
KM6,KR3,1648.2,80,80,,yes
K11,KM6,1018.0,60,50,5,yes
K12,KM6,861.2,60,50,5,yes
