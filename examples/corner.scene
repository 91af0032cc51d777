light 10 -4,-4 4,4
blocker 5 0,0 50,50
floor 3x2 -6,-2 6,6
