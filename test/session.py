#!/usr/bin/env python3
"""Types the first map of README.md into the built program."""
import json
from pathlib import Path

from terminal import SAMPLE, Desk

towns = SAMPLE / "towns.csv"

desk = Desk(str(towns), "study.json")
desk.press("", "Norcia")
desk.press("d>>KKK LLLJJJ HHHJJJ HHHKKK \r", "2,653 km²")
desk.press("e", "Posta VI · band")
desk.press("e", "Trevi VIII · band")
desk.press(" \x1b[C u", "2,653 km²")
desk.press("p", "study.json.map-1.svg and study.json.map-1.geojson")
desk.quit()

[curve] = json.loads(Path("study.json").read_text())["interpretations"][0]["curves"]
assert curve["grade"] == 8 and len(curve["points"]) == 4 and curve["area_km2"] > 1000, curve
assert [exception["town"] for exception in curve["exceptions"]] == ["Posta", "Trevi"], curve

desk = Desk(str(towns), "study.json")
desk.press("", f"{round(curve['area_km2']):,} km²")
desk.quit()
