# A tetrahedron, which is read from the face that it rests on.
read down
face 1   1  1  1
face 2   1 -1 -1
face 3  -1  1 -1
face 4  -1 -1  1
