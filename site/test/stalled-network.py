#!/usr/bin/env python3
"""Saves a song on a network that stalls. The checks are in sound-card/stalled-network.js."""
import pathlib
import runpy
import sys

driver = runpy.run_path(pathlib.Path(__file__).parent / "sound-card" / "driver.py")
sys.exit(driver["run"]("stalled-network.js"))
