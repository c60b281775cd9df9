Gull Island,Hotels,Restaurants,Fishing,Ferries
Hotels,0,0,0,2
Restaurants,24,0,0,4
Fishing,6,24,2,0
Ferries,18,6,4,0
Imports,132,54,18,42
Total output,300,120,50,80
