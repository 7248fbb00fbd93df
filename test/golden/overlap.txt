Density: 2.670 g/cm3, as given
Correlation of corrected gravity with height: undefined
Terrain corrections match a plain sum within 0.1% + 0.0027 mGal
Insets give the ground under 2 of 2 stations

Corrected values, in m and mGal
station  height   reading  free air     slab  terrain  corrected  flags
A        534.06  4100.488   164.811  -59.798    0.285   4205.786  coarse
B        548.00  4098.400   169.113  -61.359    0.299   4206.453  coarse

Map, north up. The top left is at 170.0 E, 130.0 N, and a character is 1.7 by 3.3 m
Corrected gravity                        Stations
+-------------------------------------+  +-------------------------------------+
|..............::-=+*#%%@@@@@@@@@@@@@@|  |?                                   ?|
+-------------------------------------+  +-------------------------------------+
4205.786 .:-=+*#%@ 4206.453 mGal, from the stations that aren't marked X
o station   ? flagged height or coarse   X flagged edge or gap

Stations that need better terrain data
A  coarse  the nine cells around it give 0.112 mGal: use a finer grid
B  coarse  the nine cells around it give 0.121 mGal: use a finer grid
