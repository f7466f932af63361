#!/usr/bin/env python3
"""Plays with storage blocked. The checks are in sound-card/blocked-storage.js."""
import pathlib
import runpy
import sys

driver = runpy.run_path(pathlib.Path(__file__).parent / "sound-card" / "driver.py")
sys.exit(driver["run"]("blocked-storage.js"))
