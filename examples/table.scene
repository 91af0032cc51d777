# A table top and a kite, under a light 12 above the floor.
light 12 -4,-3 4,3
blocker 4 -9,-4 1,4
blocker 6 0,0 5,-3 9,0 5,3
floor 48x12 -24,-12 24,12
