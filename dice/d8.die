# An octahedron. Opposite faces add up to 9.
read up
face 1   1  1  1
face 2   1 -1 -1
face 3  -1  1 -1
face 4  -1 -1  1
face 5   1  1 -1
face 6   1 -1  1
face 7  -1  1  1
face 8  -1 -1 -1
