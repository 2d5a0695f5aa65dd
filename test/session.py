#!/usr/bin/env python3
"""Types a short session into the built program."""
import json
from pathlib import Path

from terminal import SAMPLE, Desk

towns = SAMPLE / "towns.csv"

desk = Desk(str(towns), "study.json")
desk.press("", "Norcia")
desk.press("d>>KKK LLLJJJ HHHJJJ HHHKKK \r", "Contradicts")
desk.quit()

[curve] = json.loads(Path("study.json").read_text())["interpretations"][0]["curves"]
assert curve["grade"] == 8 and len(curve["points"]) == 4 and curve["area_km2"] > 1000, curve
assert "Posta" in [exception["town"] for exception in curve["exceptions"]], curve

desk = Desk(str(towns), "study.json")
desk.press("", f"{round(curve['area_km2']):,} km²")
desk.quit()
