Forge Basin,Machinery,Steel,Coal,Railways
Machinery,30,30,45,30
Steel,135,60,30,35
Coal,15,150,15,20
Railways,45,30,39,0
Imports,15,6,3,3
Total output,300,300,150,100
