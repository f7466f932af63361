#!/usr/bin/env python3
"""Listens to a sound card that comes and goes. The checks are in sound-card/lost-sound.js."""
import pathlib
import runpy
import sys

driver = runpy.run_path(pathlib.Path(__file__).parent / "sound-card" / "driver.py")
sys.exit(driver["run"]("lost-sound.js"))
