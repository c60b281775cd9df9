Runaway Gulch,Saloons,Mines,Power,Farms
Saloons,0,0,0,2
Mines,0,20,90,0
Power,15,95,15,10
Farms,30,0,0,8
Imports,20,5,5,20
Total output,100,100,100,100
