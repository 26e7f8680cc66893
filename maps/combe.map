# Each line is a kind, a name if it has one, a colon, and points as x,y in metres.
# x grows to the east and y to the north. Lines have a junction where they list the same point, or
# where one ends within a metre of another.
title: Combe Parish

village Combe: 1500,1000
hamlet Upper Combe: 600,1650
peak Beacon Hill: 2500,1700
landmark St Mary's: 1400,1090
landmark Old Pump: 1640,930

highway A39: 0,800 500,840 1000,1000 1300,1000 1500,1000 1700,1000 2300,1040 3200,700
road Combe Road: 1000,1000 950,1300 700,1450 600,1650
road Ferry Road: 1500,1000 1500,820 1560,500 1900,260
street Church Lane: 1300,1000 1300,1180 1700,1180 1700,1000
street Mill Lane: 1500,820 1900,820
path Beacon Way: 2300,1040 2280,1350 2420,1450 2500,1700

river River Yeo: 1700,2000 1880,1600 2050,1300 1980,800 2150,500 2200,200
water Combe Bay: 0,0 3200,0 3200,350 2700,420 2200,230 1700,200 1000,330 400,280 0,400
wood Long Copse: 150,1100 600,1050 780,1250 500,1420 200,1500
urban: 1200,780 1950,760 1900,1150 1650,1280 1220,1250
field Glebe Field: 1100,1400 1550,1400 1600,1750 1150,1800
