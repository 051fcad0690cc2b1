#!/usr/bin/env python3
"""Measures the SVG files that the built program, $PROGRAM, saves.

It shares no code with the program. It works in millimetres, as a printer would, and reads the
braille back from the dots.
"""
import csv
import math
import os
import random
import re
import subprocess
import xml.etree.ElementTree as ElementTree
from collections import defaultdict
from pathlib import Path

EXAMPLES = Path(__file__).resolve().parent.parent / "examples"
SVG = "{http://www.w3.org/2000/svg}"
ROUNDING = 1e-6


def read_csv(path):
    with open(path, encoding="utf-8") as file:
        return list(csv.DictReader(file))


DOTS = {row["character"]: row["dots"] for row in read_csv(EXAMPLES / "english.csv")}


def spell(text):
    """The cells of a text in English braille, each as its dot numbers."""
    cells, previous, before_punctuation = [], " ", " "
    for character in text.lower():
        if character.isdigit() and not previous.isdigit():
            cells.append(DOTS["number"])
        if character in "abcdefghij" and before_punctuation.isdigit():
            cells.append(DOTS["letter"])
        cells += [""] if character == " " else DOTS[character].split("-")
        previous = character
        if character.isalnum() or character == " ":
            before_punctuation = character
    return cells


class Mark:
    """A line with round ends. A dot's two ends are the same."""

    def __init__(self, element, owner, millimetres):
        def get(name):
            return float(element.get(name)) * millimetres

        self.owner = owner
        if element.tag == SVG + "circle":
            self.start = self.end = complex(get("cx"), get("cy"))
            self.radius = get("r")
        else:
            self.start, self.end = complex(get("x1"), get("y1")), complex(get("x2"), get("y2"))
            self.radius = get("stroke-width") / 2

    def distance_to(self, point):
        along = self.end - self.start
        share = min(1, max(0, ((point - self.start) / along).real)) if along else 0
        return abs(self.start + along * share - point)

    def separates_ends_of(self, other):
        along = (self.end - self.start).conjugate()
        return ((other.start - self.start) * along).imag * ((other.end - self.start) * along).imag < 0

    def apart(self, other):
        """The distance between the two lines' middles."""
        if self.separates_ends_of(other) and other.separates_ends_of(self):
            return 0
        return min(a.distance_to(end) for a, b in [(self, other), (other, self)] for end in (b.start, b.end))

    def squares(self, margin):
        """The 20 mm squares of the page that this comes near."""
        def covered(a, b):
            return range(math.floor((min(a, b) - margin) / 20), math.floor((max(a, b) + margin) / 20) + 1)

        return [(x, y) for x in covered(self.start.real, self.end.real) for y in covered(self.start.imag, self.end.imag)]


def check_braille(dots, text):
    """The dots are 1.4 mm across and spell the text, 2.5 mm apart in cells that are 6 mm apart."""
    expected = [
        complex(6 * at + 2.5 * ((int(dot) - 1) // 3), 2.5 * ((int(dot) - 1) % 3))
        for at, cell in enumerate(spell(text))
        for dot in cell
    ]
    assert len(dots) == len(expected), text
    for dot, place in zip(dots, expected):
        assert abs(dot.start - dots[0].start - (place - expected[0])) < ROUNDING, text
        assert abs(dot.radius - 0.7) < ROUNDING, text


def check_gaps(marks, gap, may_join):
    nearby = defaultdict(list)
    for mark in marks:
        squares = mark.squares(gap / 2 + mark.radius)
        for other in {other for square in squares for other in nearby[square]}:
            if mark.owner == other.owner and mark.owner.startswith("braille"):
                continue
            apart = mark.apart(other)
            is_joined = apart < ROUNDING and may_join(mark.owner, other.owner)
            is_clear = apart - mark.radius - other.radius > gap - ROUNDING
            assert is_joined or is_clear, (mark.owner, other.owner, mark.start)
        for square in squares:
            nearby[square].append(mark)


def check_sheet(path, gap, may_join):
    """Returns the cells of the sheet's labels."""
    root = ElementTree.parse(path).getroot()
    _, _, width, height = map(float, root.get("viewBox").split())
    millimetres = float(root.get("width").removesuffix("mm")) / width
    assert abs(float(root.get("height").removesuffix("mm")) - height * millimetres) < ROUNDING
    assert not any(element.get("transform") for element in root.iter())

    strokes, *lines = root.findall(SVG + "g")
    marks, labels = [Mark(element, element.get("class"), millimetres) for element in strokes], []
    for at, line in enumerate(lines):
        dots = [Mark(element, f"braille {at}", millimetres) for element in line.findall(SVG + "circle")]
        check_braille(dots, line.findtext(SVG + "title"))
        marks += dots
        if line.get("class") == "braille label":
            labels.append(tuple(spell(line.findtext(SVG + "title"))))

    check_gaps(marks, gap, may_join)
    return labels


def check_stops():
    """Both keys give route.txt's stops, and each entry's label has a disc of its own on the map. Returns those labels."""
    stops = re.findall(r"^Stop (\d+): (.*), label ", Path("out/route.txt").read_text(), re.M)
    entries = [line.split(": ") for line in Path("out/key.txt").read_text().partition("\n\nStops.\n")[2].splitlines()]
    labels = [spoken.replace(" ", "").lower() for spoken, _ in entries]
    groups = [re.findall(r"[Ss]top (\d+), (.*?)(?:, and (?=stop)|\.$)", meaning) for _, meaning in entries]
    assert sorted(stop for group in groups for stop in group) == sorted(stops)
    assert [label.lstrip("st") for label in labels] == [group[0][0] for group in groups]

    key_sheets = sorted(Path("out").glob("key-*.svg"), key=lambda path: int(path.stem[4:]))
    titles = [line.findtext(SVG + "title") for path in key_sheets for line in ElementTree.parse(path).findall(SVG + "g")[2:]]
    assert " ".join(titles).endswith(" ".join(f"{label} {meaning[:-1]}" for label, (_, meaning) in zip(labels, entries)))

    labelled = []
    for path in Path("out").glob("map-*.svg"):
        strokes, *lines = ElementTree.parse(path).findall(SVG + "g")
        discs = [Mark(element, "disc", 0.1).start for element in strokes if element.get("class") == "trail stop"]
        for line in lines:
            if line.findtext(SVG + "title") in labels:
                dots = [Mark(element, "dot", 0.1).start for element in line.findall(SVG + "circle")]
                (nearest,) = {min(discs, key=lambda disc: abs(disc - dot)) for dot in dots}
                assert min(abs(nearest - dot) for dot in dots) < 13
                labelled.append((path, nearest))
    assert len(labelled) == len(set(labelled)) == len(labels)
    return labels


def box_of(row):
    """Left, front, right and back, in centimetres."""
    if row.get("corners"):
        xs, ys = zip(*([round(float(n) * 100) for n in corner.split()] for corner in row["corners"].split(";")))
        return min(xs), min(ys), max(xs), max(ys)
    x, y, width, depth = (round(float(row[name]) * 100) for name in ("x", "y", "width", "depth"))
    return x, y, x + width, y + depth


def check_store(path, paper, gap, stops=()):
    command = [os.environ["PROGRAM"], path, EXAMPLES / "english.csv", "-o", "out", "--paper", paper, "--gap", str(gap)]
    if stops:
        Path("list.txt").write_text("\n".join(stops))
        command += ["--visit", "list.txt"]
    subprocess.run(command, check=True)
    assert Path("out/route.txt").exists() == bool(stops)
    floor, *places = map(box_of, read_csv(path))

    def may_join(*owners):
        boxes = [places[int(owner.split("-")[1]) - 1] for owner in owners if owner.startswith("outline")]
        if len(boxes) == 2:
            a, b = boxes
            return a[0] <= b[2] and b[0] <= a[2] and a[1] <= b[3] and b[1] <= a[3]
        if boxes and "wall" in owners:
            return any(ours == walls for ours, walls in zip(boxes[0], floor))
        return owners[0] == owners[1] or all(owner.startswith("trail") for owner in owners)

    def labels_in(kind):
        return [label for sheet in Path("out").glob(f"{kind}-*.svg") for label in check_sheet(sheet, gap, may_join)]

    in_key = labels_in("key")
    stop_labels = check_stops() if stops else []
    assert len(in_key) == len(set(in_key)) == len(places) + len(stop_labels)
    assert set(labels_in("map")) == set(in_key)


def write_hypermarket(path, aisles, bays):
    """Rows of shelving in bays that touch, each a little out of line with the last."""
    generator = random.Random(1)
    rows = ["kind,name,department,x,y,width,depth", f"store,Hypermarket,,0,0,{3 * aisles + 2},{4 * bays + 8}"]
    rows += ["entrance,Way in,,1,0,2,0", "exit,Way out,,3,0,2,0"]
    for aisle in range(aisles):
        for bay in range(bays):
            x, depth = 2 + 3 * aisle + generator.randrange(30) / 100, 2.5 if bay % 4 == 3 else 4
            rows.append(f"aisle,Aisle {aisle + 1},Range {generator.randrange(aisles * bays)},{x:.2f},{5 + 4 * bay},1.2,{depth}")
    Path(path).write_text("\n".join(rows))


def write_bazaar(path, across):
    """Stalls of all sizes that line up with nothing, so that a route has many small sidesteps."""
    generator = random.Random(1)
    rows = ["kind,name,x,y,width,depth", f"store,Bazaar,0,0,{5 * across + 2},{5 * across + 2}", "entrance,Way in,1,0,2,0"]
    for stall in range(across * across):
        x, y = (2 + 5 * at + generator.uniform(0, 2.5) for at in divmod(stall, across))
        rows.append(f"counter,Stall {stall},{x:.2f},{y:.2f},{generator.uniform(1, 2):.2f},{generator.uniform(1, 2):.2f}")
    Path(path).write_text("\n".join(rows))


if __name__ == "__main__":
    for paper, gap in [("a4", 3), ("a3", 3), ("letter", 6), ("tabloid", 2), ("braille", 4.5)]:
        check_store(EXAMPLES / "market.csv", paper, gap)
        check_store(EXAMPLES / "market.csv", paper, gap, (EXAMPLES / "shopping.txt").read_text().splitlines())

    write_bazaar("bazaar.csv", across=15)
    check_store("bazaar.csv", "a4", 3, [f"Stall {stall}" for stall in range(225)])

    write_hypermarket("hypermarket.csv", aisles=50, bays=12)
    for count in (12, 50):
        check_store("hypermarket.csv", "a3", 3, [f"Aisle {at * 17 % 50 + 1}" for at in range(count)])
    check_store("hypermarket.csv", "a3", 3)

    # The bays meet end to end, so each of the 12 is a row of its own, across all 50 aisles.
    row = ", then ".join(f"Aisle {aisle + 1}" for aisle in range(50))
    orders = [line for line in Path("out/description.txt").read_text().splitlines() if line.startswith("From")]
    assert orders == [f"From left to right, you pass {row}."] * 12
