#!/usr/bin/env python3
"""Checks the built program on large grids with many pits."""
from checker import try_landscape
from landscapes import noise, pitted_lake

try_landscape(noise)
try_landscape(pitted_lake)
