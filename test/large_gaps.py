#!/usr/bin/env python3
"""Checks the built program on a large forest with small gaps and islands."""
from checker import try_landscape
from landscapes import gappy_forest

try_landscape(gappy_forest, max_gap=30)
