kind,name,department,x,y,width,depth,corners
store,Elm Street Market,,0,0,30,22,
entrance,Main entrance,,2,0,2.4,0,
exit,Exit,,25,0,2.4,0,
door,Toilets,,30,4,0,1,
aisle,Aisle 1,Produce,0,6,1,11,
aisle,Aisle 2,Produce,7.5,7,1.2,9,
aisle,Aisle 3,Groceries,10.5,7.1,1.2,9,
aisle,Aisle 4,Groceries,13.5,7,1.2,9.1,
aisle,Aisle 5,Household,15.6,6.9,1.2,9.1,
aisle,Aisle 6,Frozen,19,7,2,9,
counter,Fruit table,Produce,,,,,4 9; 5 9; 5.7 9.7; 5.7 10.7; 5 11.4; 4 11.4; 3.3 10.7; 3.3 9.7
counter,Bakery,Bakery,0,20,7.5,2,
counter,Deli,Deli,,,,,7.5 20.1; 10 20.1; 10 20; 12 20; 12 20.1; 16.8 20.1; 16.8 22; 7.5 22
counter,Milk and cheese,Dairy,,,,,16.8 20; 28 20; 28 9; 30 9; 30 22; 16.8 22
counter,Help desk,,7.5,0,4.2,1.2,
counter,Checkout 1,,15.6,2,1.2,3,
counter,Checkout 2,,19,2,2,3,
obstacle,Pillar,,24.2,12,0.5,0.5,
