#!/usr/bin/env python3
"""Checks that the order in which a large map is written doesn't change the time much."""
from driver import backward, eastward, expect_same_work, in_order, shuffled, westward

expect_same_work(in_order, backward, shuffled)
expect_same_work(eastward, westward)
