#!/usr/bin/env python3
"""Runs the built program on designs of all sizes, and sews each wing again from the printed cuts."""
import csv
import io
import os
import pathlib
import random
import re
import subprocess
from collections import Counter
from decimal import Decimal

HEADER = "name,parent,length,sew_bottom,sew_top,tolerance,mirrored\n"


def run(design, step, stdout=subprocess.PIPE):
    command = [os.environ["PROGRAM"], "-", "--step", step]
    return subprocess.run(command, input=design, stdout=stdout, stderr=subprocess.PIPE, text=True)


def shuffled(design, rng):
    rows = design.splitlines(keepends=True)[1:]
    rng.shuffle(rows)
    return HEADER + "".join(rows)


def check(design, step, sheet=None):
    """Returns how many lengths there are, the points' squared deviations added up, and the cuts.

    Parents have to come first in the design. The program is given `sheet`, if that's another order.
    """
    result = run(sheet or design, step)
    assert (result.returncode, result.stderr) == (0, ""), result.stderr
    heading, cut_table, _, point_table = result.stdout.split("\n\n")

    cuts, pieces, shown = {}, {}, {}
    for row in cut_table.splitlines()[1:]:
        cells = row.split()
        if len(cells) == 8:
            cut = Decimal(cells[0])
            assert cut % Decimal(step) == 0 and cut not in pieces, row
            pieces[cut] = int(cells[1])
        name, sides, *numbers = cells[-6:]
        assert name not in cuts, row
        cuts[name] = cut
        shown[name] = [sides, *map(Decimal, numbers)]

    paths, points, needed = {"": (0, 0)}, {}, Counter()
    for row in csv.DictReader(io.StringIO(design)):
        name, is_mirrored = row["name"], row["mirrored"] == "yes"
        ideal, bottom, top = (Decimal(row[key]) for key in ("length", "sew_bottom", "sew_top"))
        finished = cuts[name] - bottom - top
        assert finished >= 10, name
        assert shown[name] == ["both" if is_mirrored else "one", bottom, top, finished, ideal], name
        needed[cuts[name]] += 2 if is_mirrored else 1

        ideal_below, finished_below = paths[row["parent"]]
        paths[name] = (ideal_below + ideal, finished_below + finished)
        if row["tolerance"]:
            deviation, tolerance = paths[name][1] - paths[name][0], Decimal(row["tolerance"])
            assert abs(deviation) <= tolerance, name
            points[name] = [*paths[name], deviation, tolerance]

    point_rows = [row.split() for row in point_table.splitlines()[1:]]
    assert {cells[0]: list(map(Decimal, cells[1:])) for cells in point_rows} == points
    assert pieces == needed
    assert len(point_rows) == len(points) and len(cuts) == len(paths) - 1
    assert list(pieces) == sorted(pieces, reverse=True)
    assert f"(mm, in steps of {step})\n" in heading

    counts = [int(count) for count in re.findall(r"\d+", heading.splitlines()[1].replace(",", ""))]
    assert counts[:2] == [sum(pieces.values()), len(pieces)] and counts[1] <= counts[2], heading
    return len(pieces), sum(point[2] ** 2 for point in points.values()), cuts


def hopeless_points(design, step):
    """A message for each point that's too far from a whole number of steps.

    These are all that can make a design impossible.
    """
    paths, messages = {"": ([], 0)}, []
    for row in csv.DictReader(io.StringIO(design)):
        names, ideal = paths[row["parent"]]
        names = names + [row["name"]]
        ideal += sum(Decimal(row[key]) for key in ("length", "sew_bottom", "sew_top"))
        paths[row["name"]] = (names, ideal)

        over = ideal % step
        closest = min(step - over, -over, key=abs)
        if row["tolerance"] and abs(closest) > Decimal(row["tolerance"]):
            messages.append(
                f"linecut: impossible branch {' > '.join(names)}: the closest cuts are off by "
                f"{closest.normalize():+f} mm, and the tolerance is {row['tolerance']} mm"
            )
    return messages


def check_shuffled(design, step, rng):
    """Returns whether the design could be cut."""
    sheet, messages = shuffled(design, rng), hopeless_points(design, Decimal(step))
    if not messages:
        assert check(design, step, sheet) == check(design, step), sheet
        return True

    result = run(sheet, step)
    assert (result.returncode, result.stdout) == (1, ""), sheet
    assert sorted(result.stderr.splitlines()[:-1]) == sorted(messages), sheet
    return False


def small_design(rng):
    """Its lines are close in length, so that pairs and single lines end up in the same batch."""
    parents = [rng.choice([None, *range(at)]) for at in range(rng.randint(1, 10))]
    is_mirrored, rows = [], []
    for at, parent in enumerate(parents):
        is_mirrored.append((parent is not None and is_mirrored[parent]) or rng.random() < 0.4)
        tolerance = "" if at in parents else rng.choice(["0", "0.05", "1.5", "4", "10"])
        rows.append(
            f"L{at},{'' if parent is None else f'L{parent}'},{rng.uniform(990, 1010):.3f},"
            f"{rng.choice(['0', '50', '52.25'])},{rng.choice(['40', '45.5'])},{tolerance},"
            f"{'yes' if is_mirrored[at] else 'no'}\n"
        )
    return HEADER + "".join(rows)


def links_design(size):
    """Its lines are as short as a step of 1 allows, or nearly, and their tolerances are longer."""
    rng = random.Random(3)
    rows = [
        f"L{at},,{rng.uniform(11, 20):.1f},{rng.randint(0, 10 * size)},40,30,yes\n"
        for at in range(size)
    ]
    return HEADER + "".join(rows)


def bushy_design(size):
    rng = random.Random(1)
    rows = [
        f"L{at},{f'L{(at - 1) // 4}' if at else ''},{rng.uniform(300, 5000):.1f},60,45,"
        f"{rng.randint(3, 12) if 4 * at + 1 >= size else ''},{'yes' if at else 'no'}\n"
        for at in range(size)
    ]
    return HEADER + "".join(rows)


def longest_chain(size):
    rows = [
        f"L{at},{f'L{at - 1}' if at else ''},{1_000_000 - at % 7},1000000,1000000,"
        f"{1_000_000 if at == size - 1 else ''},yes\n"
        for at in range(size)
    ]
    return HEADER + "".join(rows)


wing = (pathlib.Path(__file__).parent.parent / "examples" / "wing.csv").read_text()

# These are what the search finds today, and not the very fewest: 37 is possible in steps of 5.
assert check(wing, "10")[0] <= 33
assert check(wing, "5")[0] <= 38
check(wing, "0.1")
assert run(wing, "5").stdout == run(wing, "5").stdout

# Tolerance that saves no length is given back. If it weren't, these errors would be over 700.
lengths, squared_errors, _ = check(bushy_design(60), "1")
assert lengths <= 54 and squared_errors <= 60

check(links_design(200), "1")

bushy = bushy_design(100_000)
check(bushy, "5")
check(longest_chain(100_000), "0.001")

# One run names every line that's too short, and none of the impossible points.
result = run(bushy, "2000")
assert (result.returncode, result.stdout) == (2, "")
assert sorted(result.stderr.splitlines()) == sorted(
    f"linecut: {row['name']} is too short: it's {row['length'].removesuffix('.0')} mm, "
    "and the least that a step of 2000 mm allows is 2010 mm"
    for row in csv.DictReader(io.StringIO(bushy))
    if Decimal(row["length"]) < 2010
)

rng = random.Random(2)
assert check_shuffled(wing, "5", rng)
assert not check_shuffled(wing, "50", rng)
assert not check_shuffled(bushy, "20", rng)
outcomes = Counter(
    check_shuffled(small_design(rng), rng.choice(["0.001", "0.1", "2.5", "5", "10"]), rng)
    for _ in range(200)
)
assert min(outcomes[True], outcomes[False]) >= 50, outcomes

with open("/dev/full", "w") as full_disk:
    assert run(wing, "5", stdout=full_disk).returncode == 3
