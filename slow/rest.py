#!/usr/bin/env python3
"""Has a detector rest in real time, which takes 90 s. Run it in an empty folder, with $PROGRAM set."""
import sys
import time
from pathlib import Path

sys.dont_write_bytecode = True
sys.path.insert(0, str(Path(__file__).resolve().parent.parent / "test"))
import sockets

began = time.monotonic()
sockets.test_a_detector_that_dies_in_every_reply(may_rest=True)
assert time.monotonic() - began >= 3 * 10 + 60, "three pauses and a rest"
