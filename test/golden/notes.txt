Density: 2.670 g/cm3, as given
Correlation of corrected gravity with height: undefined
Terrain corrections match a plain sum within 0.1% + 0.0027 mGal

Corrected values, in m and mGal
station  height   reading  free air     slab  terrain  corrected  flags
A        520.00  4100.510   160.472  -58.224    0.095   4202.853
B        530.00  4098.400   163.558  -59.343    0.095   4202.710

Map, north up. The top left is at 150.0 E, 150.0 N, and a character is 2.8 by 5.6 m
Corrected gravity                        Stations
+-------------------------------------+  +-------------------------------------+
|@@@@@@@@@@@@@@%%#*+=-::..............|  |o                                   o|
+-------------------------------------+  +-------------------------------------+
4202.710 .:-=+*#%@ 4202.853 mGal, from the stations that aren't marked X
o station   ? flagged height or coarse   X flagged edge or gap

No station needs better terrain data.
