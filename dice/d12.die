# A dodecahedron. Opposite faces add up to 13.
read up
face  1               0              1  1.61803398875
face  2               1  1.61803398875              0
face  3   1.61803398875              0              1
face  4               0             -1  1.61803398875
face  5              -1  1.61803398875              0
face  6   1.61803398875              0             -1
face  7  -1.61803398875              0              1
face  8               1 -1.61803398875              0
face  9               0              1 -1.61803398875
face 10  -1.61803398875              0             -1
face 11              -1 -1.61803398875              0
face 12               0             -1 -1.61803398875
