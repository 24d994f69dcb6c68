# die, yaw, pitch, roll
M2   131    0   90
M10   67    0  180
M2    10    0    0
M10  113    0  180
M10   30    0 12.5
M2  -173    0   90
M10   -7    0   90
M2    63  -90    0
M10  164   90    0
M2    64   90    0
M10  -96   90    0
M2   -81    0  -90
M10  114    0  180
M2   148   90    0
M10  156    0  180
M2  -113    0    0
M10   98    0  180
M2   141  -90    0
M10  -36    0  -90
M2    61    0  -90
M10  -71    0  180
M2  -172    0  180
M10  170    0   90
M2  -102   90    0
M10  120  -90    0
M2  -102    0  180
M10 -147    0  180
M2    88    0  180
M10  -43    0  180
M2   102    0  -90
M10  -61    0   90
M2   103    0   90
M10  -12    0  180
M2   146    0  180
M10    0    0    0
M2   -47    0   90
M10  120  -90    0
M2    61    0   90
M10  112    0  180
M2   -60    0  -90
M10  145    0  180
M2   118  -90    0
M10 -165    0  -90
M2   -58    0    0
M10  114    0    0
M2  -146  -90    0
M10   29  -90    0
M2   124    0    0
M10  177   90    0
M2    97    0  -90
M10  -34    0  180
M2    20    0  180
M10  131    0  -90
M2   130  -90    0
M10   94    0    0
M2    99    0    0
M10  178    0  180
M2   -61   90    0
M10 -126    0  180
M2    24   90    0
M10 -116    0  180
Z     75    0  160
