Forge Basin,Machinery,Steel,Coal,Railways,Households
Machinery,30,30,45,30,6
Steel,135,60,30,35,0
Coal,15,150,15,20,4
Railways,45,30,39,0,8
Wages,45,18,15,9,2
Imports,15,6,3,3,68
Total output,300,300,150,100,100
