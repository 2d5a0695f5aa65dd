#!/usr/bin/env python3
"""Makes a change to the large study, with far more keys behind it than the desk can keep up with."""
import json
import os
import re
import signal
from pathlib import Path

import large_study
from terminal import saved_km

desk = large_study.open_desk("+++")
os.write(desk.terminal, b"w " + b"lh" * 200)
desk.watch(3)
desk.stop(signal.SIGTERM)
assert saved_km() == 16 and large_study.moved_grades() == [[]] * 5, saved_km()

# Each way to finish a change, and how to tell it from the saved study.
changes = [
    ("w", lambda saved: saved["interpretations"][0]["evidence_km"] == 16),
    ("X", lambda saved: len(saved["interpretations"][0]["curves"]) == 10),
    (" l ", lambda _: large_study.moved_grades()[0] == [12]),
    ("r\x1b[B\r", lambda saved: saved["open"] == 1),
]

# Each way to keep the desk busy, with no change of its own: by letters, arrows and the mouse.
floods = [
    " " + "lh" * 200,
    " " + "\x1b[C\x1b[D" * 200,
    "\x1b[<0;86;22M" + "\x1b[<32;86;21M\x1b[<32;86;22M" * 100,
    "d" + "lh" * 1000,
]

for (keys, is_saved), flood in zip(changes, floods):
    desk = large_study.open_desk("+++")
    os.write(desk.terminal, (keys + flood).encode())
    desk.watch(2)
    desk.stop(signal.SIGKILL)
    assert is_saved(json.loads(Path("study.json").read_text())), (keys, flood[:20])

# The screen has to keep up too, or she wouldn't know where her change had gone.
desk = large_study.open_desk("+++")
Path("study.json").write_text("mine")
os.write(desk.terminal, ("w" + floods[0]).encode())
assert "study.json.unsaved-1" in desk.watch(2)
desk.stop(signal.SIGKILL)
assert saved_km("study.json.unsaved-1") == 16

# Here every key is a change, so a signal always finds one that's unsaved.
for stop in [signal.SIGTERM, signal.SIGHUP, signal.SIGINT]:
    desk = large_study.open_desk("+++")
    os.write(desk.terminal, b"w" * 400)
    screen = desk.watch(1) + desk.stop(stop)
    shown = [int(km) for km in re.findall(r"no evidence in (\d+) km", screen)]
    assert saved_km() >= max(shown, default=0) > 15, (stop, saved_km(), shown)
