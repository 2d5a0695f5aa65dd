#!/usr/bin/env python3
"""Pastes the large study's list of towns, and a text full of commands, on the map."""
import shutil
import time
from pathlib import Path

import large_study
from terminal import Desk, wait_until

sample = Path(__file__).resolve().parent.parent / "sample"
large_study.write()
shutil.copy(sample / "study.json", "sample.json")
listed = Path("towns.csv").read_text()

for towns, study in [("towns.csv", Path("study.json")), (sample / "towns.csv", Path("sample.json"))]:
    for text, key in [(listed, "q"), ("dXq" * 30_000, "t")]:
        desk = Desk(str(towns), str(study))
        desk.press("", "Contradicts")
        wait_until(lambda: "area_km2" in study.read_text(), 40)
        saved = study.read_text()

        start = time.monotonic()
        desk.paste(text, 2)
        if key == "t":
            desk.press("t", "Contradicted by")
        desk.quit()
        seconds = time.monotonic() - start
        print(f"{len(text)} bytes and {key} on {study}: {seconds:.2f} s")
        assert seconds < 2 and study.read_text() == saved
