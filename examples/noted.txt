1 2 3
4 5 .

// slide 4 5 3 3
1 2 3
. 4 5

// par 1: slide 5
1 2 3
4 . 5
