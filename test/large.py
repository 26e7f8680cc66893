#!/usr/bin/env python3
"""Opens very large and awkward maps in the built program, and searches, zooms and pans in them."""
from driver import district, explore, one_row, piled, vast

for features in [district, vast, one_row, piled]:
    explore(features)
