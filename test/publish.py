#!/usr/bin/env python3
"""Publishes with the built program, and reads both files with parsers that aren't its own."""
import itertools
import json
import os
from fractions import Fraction
from pathlib import Path
from xml.etree import ElementTree

import large_study
from terminal import SAMPLE, Desk, saved_km, wait_until

SVG = "{http://www.w3.org/2000/svg}"


def read_files():
    """Returns the figure and the features, with their numbers exact, and removes the files."""
    paths = [Path("study.json.map-1.svg"), Path("study.json.map-1.geojson")]
    figure = ElementTree.parse(paths[0]).getroot()
    features = json.loads(paths[1].read_bytes(), parse_float=Fraction)["features"]
    for path in paths:
        path.unlink()
    return figure, features


def publish(keys=""):
    desk = Desk("towns.csv", "study.json")
    desk.press("", "agree")
    desk.press(keys + "p", "study.json.map-1.svg and study.json.map-1.geojson")
    desk.quit()
    return read_files()


def of_kind(features, kind):
    return [feature for feature in features if feature["properties"]["kind"] == kind]


def groups(figure, word):
    return [group for group in figure.iter(SVG + "g") if word in group.get("class").split()]


def texts(figure):
    return [text.text for text in figure.iter(SVG + "text")]


def check_texts(figure):
    """No text overlaps another or leaves the page, by a measure of its own."""
    _, _, page_width, page_height = map(float, figure.get("viewBox").split())
    boxes = []
    for text in figure.iter(SVG + "text"):
        x, y, size = (float(text.get(name)) for name in ["x", "y", "font-size"])
        width = size * sum(0.3 if c in " Iijl,.:'" else 0.6 for c in text.text)
        left = x - width * {"start": 0, "middle": 0.5, "end": 1}[text.get("text-anchor")]
        boxes.append((left, y - 0.9 * size, left + width, y + 0.2 * size, text.text))
        assert 0 <= left <= page_width - width and size <= y <= page_height - size, text.text
    for a, b in itertools.combinations(boxes, 2):
        assert a[2] <= b[0] or b[2] <= a[0] or a[3] <= b[1] or b[3] <= a[1], (a, b)


def start_from_sample(more_towns):
    Path("towns.csv").write_bytes((SAMPLE / "towns.csv").read_bytes() + more_towns.encode())
    Path("study.json").write_bytes((SAMPLE / "study.json").read_bytes())


def check_names():
    town, title = "Sant'Anna & <Forlì>", '../A & "B"'
    start_from_sample(f"{town},43.19,13.05,V,\n")
    figure, features = publish(f"rn{title}\r\r")
    assert title in texts(figure) and f"{town} V" in texts(figure), texts(figure)
    assert features[0]["properties"]["exceptions"] == [town]
    assert features[-1]["properties"]["verdict"] == "weaker"
    check_texts(figure)

    # Without its comma, the name's second line would read as a row that a ditto mark has swallowed.
    town = "A\x01B\tC\rD\nE,  ]]> \uffff𐌀" + " and so on" * 30
    start_from_sample(f'"{town}",42.7,13.1,II,\n')
    figure, features = publish()
    assert features[-1]["properties"]["name"] == town
    assert town.replace("\x01", " ").replace("\uffff", " ") in "".join(texts(figure))
    check_texts(figure)


def side(a, b, point):
    return (b[0] - a[0]) * (point[1] - a[1]) - (b[1] - a[1]) * (point[0] - a[0])


def edges(lines):
    return [edge for line in lines for edge in zip(line, line[1:])]


def points_of(line):
    return [tuple(map(Fraction, pair.split(","))) for pair in line.get("points").split()]


def check_apart(first, second):
    for (a, b), (c, d) in itertools.product(edges(first), edges(second)):
        assert side(a, b, c) * side(a, b, d) > 0 or side(c, d, a) * side(c, d, b) > 0, (a, b, c, d)


def write_curves(*curves):
    saved = [
        {"grade": grade, "points": [{"longitude": x / 1e5, "latitude": y / 1e5} for x, y in points]}
        for grade, points in enumerate(curves, 6)
    ]
    rivals = [{"name": "Close", "evidence_km": 3, "curves": saved}]
    Path("study.json").write_text(json.dumps({"open": 0, "interpretations": rivals}))


def check_close_curves():
    """A VII comes within a millimeter of an edge of the VI, on which a dashed stretch ends."""
    outer = [(1350_000, 4200_000), (1300_000, 4250_000), (1250_000, 4200_000), (1300_000, 4150_000)]
    write_curves(outer)
    ring = publish()[1][0]["geometry"]["coordinates"][0]
    a, b = [(int(x * 100_000), int(y * 100_000)) for x, y in ring[19:21]]
    columns = range(a[0] + 1000, b[0] - 1000)
    above = [(x, a[1] + (x - a[0]) * (b[1] - a[1]) // (b[0] - a[0]) + 1) for x in columns]
    tip = min(above, key=lambda point: side(a, b, point))
    write_curves(outer, [tip, (tip[0] + 20_000, tip[1] + 5000), (tip[0] + 5000, tip[1] + 20_000)])

    for x, y in [a, b]:
        Path("towns.csv").write_text(f"town,latitude,longitude,grade\nA,{y / 1e5},{x / 1e5},VI")
        figure, features = publish()
        lines = {6: [], 7: []}
        for feature in features[:-1]:
            found = feature["geometry"]["coordinates"]
            is_polygon = feature["geometry"]["type"] == "Polygon"
            lines[feature["properties"]["grade"]] += found if is_polygon else [found]
        check_apart(lines[6], lines[7])
        check_apart(*([points_of(line) for line in curve] for curve in groups(figure, "curve")))


def check_large(keys):
    desk = large_study.open_desk()
    os.write(desk.terminal, keys.encode())
    desk.watch(2)
    assert saved_km() == 16, keys
    wait_until(lambda: os.path.exists("study.json.map-1.geojson"), 8)
    desk.quit()

    figure, features = read_files()
    rings = [curve["geometry"]["coordinates"][0] for curve in of_kind(features, "curve")]
    assert [len(ring) - 1 for ring in rings] == [480] * 11
    assert len(of_kind(features, "town")) == len(groups(figure, "town")) == 3000

    # Marks lie so thick on the XII, which is the shortest, that its grade has no room.
    assert texts(groups(figure, "grades")[0]) == "XI X IX VIII VII VI V IV III II".split()
    check_texts(figure)


def check_large_set_aside():
    """All of the large study's reports are set aside, and she takes one back in the list."""
    large_study.write()
    count = large_study.set_all_aside() - 1
    rows = Path("towns.csv").read_text().splitlines()[1:]
    first_graded = next(at for at, row in enumerate(rows) if not row.endswith("?"))
    figure, features = publish("t" + "j" * first_graded + "st")

    aside = [town["properties"] for town in of_kind(features, "town")]
    aside = [town for town in aside if town["verdict"] == "set aside"]
    assert len(aside) == len(groups(figure, "set_aside")) == count
    assert all(town["report"] for town in aside)
    names = ", ".join(f"{town['name']} {town['report']}" for town in aside[:20])
    assert "".join(texts(figure)).endswith(f"Set aside: {names}, and {count - 20} more")
    check_texts(figure)

    rivals = json.loads(Path("study.json").read_text())["interpretations"]
    assert [len(rival["set_aside"]) for rival in rivals] == [count] + [count + 1] * 4
    assert large_study.moved_grades() == [[]] * 5


check_names()
check_close_curves()
check_large("wp")
check_large("pw")
check_large_set_aside()
