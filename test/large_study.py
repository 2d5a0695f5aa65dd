"""Makes a study that's larger than any historical earthquake's, for the scripts beside this file.

It has 3,000 towns, and 5 interpretations of 11 curves with 60 points each.
"""
import csv
import json
import math
import random
from pathlib import Path

from terminal import Desk, wait_for_first_save


def ring(grade):
    radius = (13 - grade) / 4
    angles = [math.tau * step / 60 for step in range(60)]
    points = [(42 + radius * math.sin(a), 13 + 1.3 * radius * math.cos(a)) for a in angles]
    return {
        "grade": grade,
        "points": [{"latitude": round(y, 5), "longitude": round(x, 5)} for y, x in points],
    }


curves = [ring(grade) for grade in range(2, 13)]


def write():
    """Writes towns.csv and study.json."""
    random.seed(1703)
    rows = ["town,latitude,longitude,grade"]
    for number in range(3000):
        grade = random.choice(["?", "IV", "V-VI", "VII", "VIII-X"])
        latitude, longitude = random.uniform(39, 45), random.uniform(9, 17)
        rows.append(f"Town {number},{latitude:.4f},{longitude:.4f},{grade}")
    Path("towns.csv").write_text("\n".join(rows))

    rivals = [{"name": f"Rival {n}", "evidence_km": 15, "curves": curves} for n in range(5)]
    Path("study.json").write_text(json.dumps({"open": 0, "interpretations": rivals}))


def open_desk(keys="", expected="Rival 0", columns=200, rows=60):
    """Writes the study afresh, types the keys into a desk, and returns that once it has saved."""
    write()
    desk = Desk("towns.csv", "study.json", columns=columns, rows=rows)
    desk.press(keys, expected)
    wait_for_first_save()
    return desk


def set_all_aside():
    """Sets aside every report in every interpretation, and returns how many there are."""
    ranges = {"IV": (4, 4), "V-VI": (5, 6), "VII": (7, 7), "VIII-X": (8, 10)}
    set_aside = []
    for row in csv.DictReader(Path("towns.csv").read_text().splitlines()):
        if row["grade"] != "?":
            low, high = ranges[row["grade"]]
            place = {name: float(row[name]) for name in ["latitude", "longitude"]}
            set_aside.append({"town": row["town"], "place": place, "low": low, "high": high})

    study = json.loads(Path("study.json").read_text())
    for rival in study["interpretations"]:
        rival["set_aside"] = set_aside
    Path("study.json").write_text(json.dumps(study))
    return len(set_aside)


def moved_grades(name="study.json"):
    """For each saved interpretation, the grades of the curves whose points aren't as they were."""
    return [
        [now["grade"] for now, was in zip(rival["curves"], curves) if now["points"] != was["points"]]
        for rival in json.loads(Path(name).read_text())["interpretations"]
    ]
