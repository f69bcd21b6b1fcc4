#!/usr/bin/env python3
"""Checks the built program on large forests, with and without missing data."""
from checker import try_landscape
from landscapes import clipped_forest, forest

try_landscape(forest)
try_landscape(clipped_forest)
