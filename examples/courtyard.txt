// A courtyard with a pillar. The first drawing is the goal, and the others are scrambles.
 #  1  2  3  #
 4  5  6  7  8
 9 10  # 11 12
13 14 15 16  .

 #  .  4  6  #
15  9 16  3  5
13 14  #  1  8
10 11  7 12  2

 #  1  7  2  #
 6  5  3 15 12
 9  .  # 16  8
13  4 10 11 14

// Tiles 15 and 16 have traded places.
 #  1  2  3  #
 4  5  6  7  8
 9 10  # 11 12
13 14 16 15  .
