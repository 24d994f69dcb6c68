# An icosahedron. Opposite faces add up to 21.
read up
face  1               1              1              1
face  2               1             -1             -1
face  3              -1              1             -1
face  4              -1             -1              1
face  5               0  0.61803398875  1.61803398875
face  6   0.61803398875  1.61803398875              0
face  7   1.61803398875              0  0.61803398875
face  8               0 -0.61803398875  1.61803398875
face  9  -0.61803398875  1.61803398875              0
face 10   1.61803398875              0 -0.61803398875
face 11  -1.61803398875              0  0.61803398875
face 12   0.61803398875 -1.61803398875              0
face 13               0  0.61803398875 -1.61803398875
face 14  -1.61803398875              0 -0.61803398875
face 15  -0.61803398875 -1.61803398875              0
face 16               0 -0.61803398875 -1.61803398875
face 17               1              1             -1
face 18               1             -1              1
face 19              -1              1              1
face 20              -1             -1             -1
