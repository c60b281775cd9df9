Cedar Valley,Construction,Sawmills,Logging,Transport,Energy,Services,Households
Construction,0,2,3,6,8,18,30
Sawmills,112,16,0,0,2,0,0
Logging,0,84,15,0,4,0,3
Transport,24,18,21,12,4,12,24
Energy,8,14,9,24,10,18,15
Services,56,10,12,18,12,120,270
Wages,96,28,42,39,15,240,6
Imports,72,16,30,36,25,72,168
Total output,400,200,150,150,100,600,600
