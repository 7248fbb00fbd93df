Density: 2.399 g/cm3, chosen from 3 of 3 stations
Correlation of corrected gravity with height: 0.000
Terrain corrections match a plain sum within 0.1% + 0.0024 mGal

Corrected values, in m and mGal
station  height  reading  free air    slab  terrain  corrected  flags
A          0.00  100.000     0.000   0.000    0.000    100.000
B          0.50   99.898     0.154  -0.050    0.000    100.002
C          1.00   99.792     0.309  -0.101    0.000    100.000

Map, north up. The top left is at 150.0 E, 150.0 N, and a character is 5.6 by 11.1 m
Corrected gravity                        Stations
+-------------------------------------+  +-------------------------------------+
|.......:-+#%@@@@@@@@@@@@@%#+-:.......|  |o                 o                 o|
+-------------------------------------+  +-------------------------------------+
100.000 .:-=+*#%@ 100.002 mGal, from the stations that aren't marked X
o station   ? flagged height or coarse   X flagged edge or gap

No station needs better terrain data.
