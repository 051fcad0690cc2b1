Deli
Aisle 3
Fruit table
Milk and cheese
Aisle 5
Toilets
