Gull Island,Hotels,Restaurants,Fishing,Ferries,Households
Hotels,0,0,0,2,2
Restaurants,24,0,0,4,18
Fishing,6,24,2,0,9
Ferries,18,6,4,0,14
Wages,84,30,18,20,3
Imports,132,54,18,42,112
Total output,300,120,50,80,180
