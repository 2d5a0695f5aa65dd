#!/usr/bin/env python3
"""Types a short session into the built program."""
from pathlib import Path

from terminal import Desk

towns = Path(__file__).resolve().parent.parent / "sample" / "towns.csv"

desk = Desk(str(towns))
desk.press("", "Norcia")
desk.quit()
