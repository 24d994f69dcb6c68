# A made-up batch that favors the 6. Yaw, pitch and roll, in degrees.
30.8, -90.1, -0.4
106.0, 0.4, 179.5
26.8, -89.9, 0.8
82.6, -0.4, 181.0
-137.5, -0.2, 180.5
-125.3, -0.0, 179.1
60.6, 90.5, 0.1
135.2, -0.4, 90.4
34.0, 0.2, -0.1
122.4, 0.9, 89.9
59.1, -0.9, -89.6
53.0, -89.0, 0.6
-77.5, -90.2, 0.3
-171.9, -0.1, -90.7
-137.8, -0.9, 180.5
41.0, 12.5, 88.0
-133.4, -0.5, 179.8
133.7, -0.8, 89.9
17.8, 90.8, 0.6
131.0, -0.4, -90.2
-50.8, 0.8, 180.9
-125.7, -0.6, 89.5
-96.0, 90.0, 0.2
-85.4, -1.0, -90.2
-47.1, 0.1, 180.9
68.6, 0.0, 180.2
63.4, -0.9, 180.8
100.8, 0.7, 180.6
-38.7, -0.2, 179.2
48.3, -0.9, 89.1
-104.8, -0.7, -0.3
-161.1, 89.0, -0.7
-143.5, 89.7, -0.9
134.8, 0.2, 179.3
-89.2, 89.7, -0.3
-135.8, 0.7, 91.0
-12.2, -90.0, -0.8
-143.2, -0.3, 179.5
118.4, -0.7, 179.0
162.4, 90.1, -0.7
15.5, -0.9, 180.1
172.3, 0.7, 90.4
-102.3, -3.1, 151.4
-86.0, -0.3, 179.3
97.9, 0.1, -89.4
-61.3, -0.6, -89.4
174.6, -89.3, 0.6
114.6, 0.5, -0.5
6.3, -0.3, 89.1
-169.9, 89.6, -0.5
69.3, 0.9, 179.9
157.3, 91.0, 0.9
-48.7, -0.6, -90.5
-109.2, -90.6, 0.2
144.1, 90.7, -0.0
55.1, 0.6, 179.2
57.8, 0.8, 0.6
90.1, -0.0, -0.6
104.1, -0.3, 180.6
169.8, -0.2, -90.2
160.8, -89.6, -0.7
-134.3, -0.7, 90.8
