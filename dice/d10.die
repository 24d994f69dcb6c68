# A pentagonal trapezohedron, numbered from 0. Opposite faces add up to 9.
read up
face 0  -0.309016994375  0.951056516295 -0.899453719974
face 1                1               0  0.899453719974
face 2   0.809016994375  0.587785252292 -0.899453719974
face 3   0.309016994375  0.951056516295  0.899453719974
face 4   0.809016994375 -0.587785252292 -0.899453719974
face 5  -0.809016994375  0.587785252292  0.899453719974
face 6  -0.309016994375 -0.951056516295 -0.899453719974
face 7  -0.809016994375 -0.587785252292  0.899453719974
face 8               -1               0 -0.899453719974
face 9   0.309016994375 -0.951056516295  0.899453719974
