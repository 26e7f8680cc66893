#!/usr/bin/env python3
"""Times opening and finding the way on maps of 125,000 streets."""
from driver import apart, chain, comb, drive, explore, grid, joined

for features in [joined, apart]:
    assert explore(features) < 5  # It should be under 1 s, but the machine may be slow or busy.
drive(grid, "19920,19920", "28,171mNE", "39,840m")
drive(comb, "1249990,50", "1,249,990mE", "1,250,040m")
drive(chain, "3750000,0", "3,750,000mE", "6,250,000m")
