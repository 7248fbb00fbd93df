# Notes

## Open questions
- **How close to the edge is too close?** SPEC.md doesn't say. It's 1,000 m unless `--margin` says otherwise.
- **Is a gap in the grid an edge?** It's treated as one, since a clipped grid's real edge is its border of NODATA cells. So even one missing cell within the margin keeps a station from helping to choose the density.
- **What is a reading?** It's taken to be in mGal, and already corrected for drift, tides and latitude, since the inputs have no times or latitudes.
- **What if no density fits?** The command refuses, and asks for `--density`. It never falls back on a standard value.

## Rules that must always hold
1. Every terrain cell counts exactly once for each station, alone or inside a coarser block.
2. A terrain correction differs from the plain sum over every cell by at most 0.1%, plus 0.001 mGal for each g/cm³ of density.
3. A station that's too close to the grid's edge is flagged, and never helps to choose the density.
4. No other density leaves the corrected readings less correlated with height than the chosen one.
5. Hills and valleys both add to a reading: a terrain correction is never negative, and level ground gives none.
6. Input that's damaged or doesn't fit together is refused with a message, and never turned into numbers.
