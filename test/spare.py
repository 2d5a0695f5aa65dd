#!/usr/bin/env python3
"""Closes a real terminal on a desk whose study, outside the working folder, has been overwritten."""
import os
import tempfile
from pathlib import Path

from terminal import SAMPLE, Desk, saved_km, wait_for_first_save

towns = SAMPLE / "towns.csv"

with tempfile.TemporaryDirectory() as folder:
    study = Path(folder) / "study.json"
    study.write_bytes((SAMPLE / "study.json").read_bytes())
    desk = Desk(str(towns), str(study), columns=80, rows=24)
    desk.press("", "One shock")
    wait_for_first_save(study)
    study.write_text("mine")
    desk.press("w", "study.json.unsaved-1")

    # A bare "17 km" would match the area of 1,717 km², before the key had been read.
    desk.press("w", "no evidence in 17 km")
    os.close(desk.terminal)
    os.waitpid(desk.pid, 0)

    assert sorted(os.listdir(folder)) == ["study.json", "study.json.unsaved-1"]
    assert study.read_text() == "mine"
    spare = study.with_name("study.json.unsaved-1")
    assert saved_km(spare) == 17

    desk = Desk(str(towns), str(spare))
    desk.press("", "no evidence in 17 km")
    desk.quit()
