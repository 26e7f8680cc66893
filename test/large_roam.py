#!/usr/bin/env python3
"""Times zooming and panning on maps of 125,000 streets."""
from driver import chain, covered, crossed, grid, roam, strewn

for features in [grid, crossed, covered, strewn, chain]:
    roam(features)
