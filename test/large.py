#!/usr/bin/env python3
"""Opens, edits and saves the large study."""
import time

import large_study
from terminal import Desk

large_study.write()
desk = Desk("towns.csv", "study.json", columns=200, rows=60)
for what, keys, expected in [
    ("opening", "", "Rival 0"),
    ("20 steps of the cursor", "lh" * 10 + "d", "Drawing"),
    ("cancelling", "\x1b[27u", "add point"),
    ("20 steps of a drag", "+++ " + "lh" * 9 + "ll w", "no evidence in 16 km"),
    ("listing the towns", "t", "Contradicted by"),
    ("listing the rivals", "tr", "Rival 1"),
]:
    start = time.monotonic()
    desk.press(keys, expected)
    print(f"{what}: {time.monotonic() - start:.2f} s")
desk.quit()

changed = large_study.moved_grades()
assert changed == [[12], [], [], [], []], changed
