Density: 1.264 g/cm3, chosen from 5 of 5 stations
Correlation of corrected gravity with height: 0.000
Terrain corrections match a plain sum within 0.1% + 0.0013 mGal

Corrected values, in m and mGal
station  height  reading  free air    slab  terrain  corrected  flags
P1         1.00   99.742     0.309  -0.053    0.003    100.000
P2         6.00   98.451     1.852  -0.318    0.010     99.994
P3        12.00   96.894     3.703  -0.636    0.039    100.000
P4         5.00   98.710     1.543  -0.265    0.008     99.996
P5         1.00   99.741     0.309  -0.053    0.002     99.999

Map, north up. The top left is at 150.0 E, 370.0 N, and a character is 11.1 by 22.2 m
Corrected gravity                        Stations
+-------------------------------------+  +-------------------------------------+
|@@@@#=......=%@@@@@@@#+=-------=*####|  |                o                    |
|@@@@#-......:*@@@@@@%#+--------=*####|  |o        o                 o        o|
+-------------------------------------+  +-------------------------------------+
99.994 .:-=+*#%@ 100.000 mGal, from the stations that aren't marked X
o station   ? flagged height or coarse   X flagged edge or gap

No station needs better terrain data.
