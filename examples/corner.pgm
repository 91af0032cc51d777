P2
3 2
255
255 128 3
255 180 127
