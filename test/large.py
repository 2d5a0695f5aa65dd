#!/usr/bin/env python3
"""Opens, edits and saves a study that's larger than any historical earthquake's.

It has 3,000 towns, and 5 interpretations of 11 curves with 60 points each.
"""
import json
import math
import random
import time
from pathlib import Path

from terminal import Desk

random.seed(1703)
rows = ["town,latitude,longitude,grade"]
for number in range(3000):
    grade = random.choice(["?", "IV", "V-VI", "VII", "VIII-X"])
    rows.append(f"Town {number},{random.uniform(39, 45):.4f},{random.uniform(9, 17):.4f},{grade}")
Path("towns.csv").write_text("\n".join(rows))


def ring(grade):
    radius = (13 - grade) / 4
    angles = [math.tau * step / 60 for step in range(60)]
    points = [(42 + radius * math.sin(a), 13 + 1.3 * radius * math.cos(a)) for a in angles]
    return {
        "grade": grade,
        "points": [{"latitude": round(y, 5), "longitude": round(x, 5)} for y, x in points],
    }


curves = [ring(grade) for grade in range(2, 13)]
rivals = [{"name": f"Rival {n}", "evidence_km": 15, "curves": curves} for n in range(5)]
Path("study.json").write_text(json.dumps({"open": 0, "interpretations": rivals}))

desk = Desk("towns.csv", "study.json", columns=200, rows=60)
for what, keys, expected in [
    ("opening", "", "Rival 0"),
    ("20 steps of the cursor", "lh" * 10 + "d", "Drawing"),
    ("cancelling", "\x1b[27u", "add point"),
    ("20 steps of a drag", "+++ " + "lh" * 9 + "ll w", "16 km"),
    ("listing the towns", "t", "Contradicted by"),
    ("listing the rivals", "tr", "Rival 1"),
]:
    start = time.monotonic()
    desk.press(keys, expected)
    print(f"{what}: {time.monotonic() - start:.2f} s")
desk.quit()

saved = json.loads(Path("study.json").read_text())["interpretations"]
changed = [
    [curve["grade"] for curve, was in zip(rival["curves"], curves) if curve["points"] != was["points"]]
    for rival in saved
]
assert changed == [[12], [], [], [], []], changed
