#!/usr/bin/env python3
"""Pastes the large study's list of towns, and a text full of commands, on the map."""
import shutil
import time
from pathlib import Path

import large_study
from terminal import SAMPLE, Desk, wait_for_first_save


def open_large():
    return large_study.open_desk(expected="Contradicts", columns=120, rows=40)


def open_sample():
    shutil.copy(SAMPLE / "study.json", "study.json")
    desk = Desk(str(SAMPLE / "towns.csv"), "study.json")
    desk.press("", "Contradicts")
    wait_for_first_save()
    return desk


large_study.write()
listed = Path("towns.csv").read_text()
study = Path("study.json")

for name, open_desk in [("the large study", open_large), ("the sample", open_sample)]:
    for text, key in [(listed, "q"), ("dXq" * 30_000, "t")]:
        desk = open_desk()
        saved = study.read_text()

        start = time.monotonic()
        desk.paste(text, 2)
        if key == "t":
            desk.press("t", "Contradicted by")
        desk.quit()
        seconds = time.monotonic() - start
        print(f"{len(text)} bytes and {key} on {name}: {seconds:.2f} s")
        assert seconds < 2 and study.read_text() == saved
