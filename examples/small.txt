// The goal
# 1 2
3 4 5
6 7 .

// An easy scramble
# 4 1
3 . 2
6 7 5

// A harder one
# 7 5
6 . 1
3 4 2

// Tiles 6 and 7 have traded places.
# 1 2
3 4 5
7 6 .
