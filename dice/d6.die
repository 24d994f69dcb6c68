# A cube. Opposite faces add up to 7.
read up
face 1   0  0  1
face 2   1  0  0
face 3   0  1  0
face 4   0 -1  0
face 5  -1  0  0
face 6   0  0 -1
