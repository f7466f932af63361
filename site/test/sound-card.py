#!/usr/bin/env python3
"""Listens to shows, their playback and the workshop. The checks are in sound-card/checks.js."""
import pathlib
import runpy
import sys

driver = runpy.run_path(pathlib.Path(__file__).parent / "sound-card" / "driver.py")
sys.exit(driver["run"]("checks.js"))
