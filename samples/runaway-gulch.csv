Runaway Gulch,Saloons,Mines,Power,Farms,Households
Saloons,0,0,0,2,30
Mines,0,20,90,0,0
Power,15,95,15,10,5
Farms,30,0,0,8,25
Wages,25,10,5,40,0
Imports,20,5,5,20,30
Total output,100,100,100,100,100
