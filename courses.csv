course,tee,rating,slope,par,stroke indexes
Heatherdown Links,White,72.4,131,72,7 3 15 1 11 17 5 13 9 8 16 2 12 6 18 4 14 10
Heatherdown Links,Yellow,70.1,125,72,7 3 15 1 11 17 5 13 9 8 16 2 12 6 18 4 14 10
Heatherdown Links,Red,73.0,128,73,5 9 17 1 7 15 3 13 11 6 18 4 10 2 16 8 14 12
Heatherdown Links,Winter Yellow,67.8,118,70,7 3 15 1 11 17 5 13 9 8 16 2 12 6 18 4 14 10
Kingsmoor Old,Blue,74.6,140,71,10 4 14 8 18 2 12 6 16 9 1 13 5 17 3 11 7 15
Kingsmoor Old,White,72.0,133,71,10 4 14 8 18 2 12 6 16 9 1 13 5 17 3 11 7 15
Kingsmoor New,White,69.3,119,70,13 5 9 17 1 11 3 15 7 14 6 10 2 18 8 4 16 12
Kingsmoor New,Red,70.2,121,71,13 5 9 17 1 11 3 15 7 14 6 10 2 18 8 4 16 12
