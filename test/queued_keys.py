#!/usr/bin/env python3
"""Makes a change to the large study, with far more keys behind it than the desk can keep up with."""
import json
import os
import signal
from pathlib import Path

import large_study
from terminal import Desk, wait_until


def open_desk():
    large_study.write()
    size = os.path.getsize("study.json")
    desk = Desk("towns.csv", "study.json", columns=200, rows=60)
    desk.press("+++", "Rival 0")
    wait_until(lambda: os.path.getsize("study.json") != size, 40)
    return desk


def saved_km(name="study.json"):
    return json.loads(Path(name).read_text())["interpretations"][0]["evidence_km"]


desk = open_desk()
os.write(desk.terminal, b"w " + b"lh" * 200)
desk.watch(3)
desk.stop(signal.SIGTERM)
assert saved_km() == 16 and large_study.moved_grades() == [[]] * 5, saved_km()
