#!/usr/bin/env python3
"""Times opening, zooming, panning and finding the way on maps of 125,000 streets."""
from driver import apart, chain, comb, covered, crossed, drive, explore, grid, joined, roam, strewn

for features in [joined, apart]:
    assert explore(features) < 5  # It should be under 1 s, but the machine may be slow or busy.
for features in [grid, crossed, covered, strewn, chain]:
    roam(features)
drive(grid, "19920,19920", "28,171mNE", "39,840m")
drive(comb, "1249990,50", "1,249,990mE", "1,250,040m")
drive(chain, "3750000,0", "3,750,000mE", "6,250,000m")
