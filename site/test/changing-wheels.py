#!/usr/bin/env python3
"""Listens to shows whose wheel is changed. The checks are in sound-card/changing-wheels.js."""
import pathlib
import runpy
import sys

driver = runpy.run_path(pathlib.Path(__file__).parent / "sound-card" / "driver.py")
sys.exit(driver["run"]("changing-wheels.js"))
