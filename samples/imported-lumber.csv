Imported lumber,Construction,Sawmills,Logging,Transport,Energy,Services
Construction,0,2,3,6,8,18
Sawmills,20,16,0,0,2,0
Logging,0,84,15,0,4,0
Transport,24,18,21,12,4,12
Energy,8,14,9,24,10,18
Services,56,10,12,18,12,120
Imports,164,16,30,36,25,72
Total output,400,200,150,150,100,600
