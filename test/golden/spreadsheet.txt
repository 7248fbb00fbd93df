Density: 2.670 g/cm3, as given
Correlation of corrected gravity with height: undefined
Terrain corrections match a plain sum within 0.1% + 0.0027 mGal

Corrected values, in m and mGal
station     height   reading  free air     slab  terrain  corrected  flags
Mill, east  529.63  4098.400   163.444  -59.302    0.138   4202.680  gap coarse
mast        546.85  4095.150   168.758  -61.230    2.810   4205.488  height coarse

Map, north up. The top left is at 1130.0 E, 2160.0 N, and a character is 3.6 by 7.2 m
Corrected gravity                        Stations
+-------------------------------------+  +-------------------------------------+
|                                     |  |                                    X|
|                                     |  |                                     |
|                                     |  |                                     |
|                                     |  |                                     |
|.                                    |  |?                                    |
+-------------------------------------+  +-------------------------------------+
4205.488 .:-=+*#%@ 4205.488 mGal, from the stations that aren't marked X
o station   ? flagged height or coarse   X flagged edge or gap

Stations that need better terrain data
Mill, east  gap     56.6 m from a gap in the grid, so it can't help choose the density
Mill, east  coarse  the nine cells around it give 0.127 mGal: use a finer grid
mast        height  6.9 m above the highest cell around it: check both heights
mast        coarse  the nine cells around it give 2.810 mGal: use a finer grid
