#!/usr/bin/env python3
"""Runs the built program on full-size designs, and sews each wing again from the printed cuts."""
import csv
import io
import os
import pathlib
import random
import subprocess
from collections import Counter
from decimal import Decimal

HEADER = "name,parent,length,sew_bottom,sew_top,tolerance,mirrored\n"


def run(design, step, stdout=subprocess.PIPE):
    command = [os.environ["PROGRAM"], "-", "--step", step]
    return subprocess.run(command, input=design, stdout=stdout, stderr=subprocess.PIPE, text=True)


def check(design, step):
    """Returns how many different lengths the list has. Parents have to come first in the design."""
    result = run(design, step)
    assert result.returncode == 0, result.stderr
    heading, cut_table, _, point_table = result.stdout.split("\n\n")

    cuts, pieces, shown = {}, {}, {}
    for row in cut_table.splitlines()[1:]:
        cells = row.split()
        if len(cells) == 8:
            cut = Decimal(cells[0])
            assert cut % Decimal(step) == 0 and cut not in pieces, row
            pieces[cut] = int(cells[1])
        name, sides, *numbers = cells[-6:]
        assert name not in cuts, row
        cuts[name] = cut
        shown[name] = [sides, *map(Decimal, numbers)]

    paths, points, needed = {"": (0, 0)}, {}, Counter()
    for row in csv.DictReader(io.StringIO(design)):
        name, is_mirrored = row["name"], row["mirrored"] == "yes"
        ideal, bottom, top = (Decimal(row[key]) for key in ("length", "sew_bottom", "sew_top"))
        finished = cuts[name] - bottom - top
        assert finished > 0, name
        assert shown[name] == ["both" if is_mirrored else "one", bottom, top, finished, ideal], name
        needed[cuts[name]] += 2 if is_mirrored else 1

        ideal_below, finished_below = paths[row["parent"]]
        paths[name] = (ideal_below + ideal, finished_below + finished)
        if row["tolerance"]:
            deviation, tolerance = paths[name][1] - paths[name][0], Decimal(row["tolerance"])
            assert abs(deviation) <= tolerance, name
            points[name] = [*paths[name], deviation, tolerance]

    point_rows = [row.split() for row in point_table.splitlines()[1:]]
    assert {cells[0]: list(map(Decimal, cells[1:])) for cells in point_rows} == points
    assert pieces == needed
    assert f"\n{sum(pieces.values()):,} pieces in {len(pieces):,} " in heading
    return len(pieces)


def bushy_design(size):
    rng = random.Random(1)
    rows = [
        f"L{at},{f'L{(at - 1) // 4}' if at else ''},{rng.uniform(300, 5000):.1f},60,45,"
        f"{rng.randint(3, 12) if 4 * at + 1 >= size else ''},{'yes' if at else 'no'}\n"
        for at in range(size)
    ]
    return HEADER + "".join(rows)


def longest_chain(size):
    rows = [
        f"L{at},{f'L{at - 1}' if at else ''},{1_000_000 - at % 7},1000000,1000000,"
        f"{1_000_000 if at == size - 1 else ''},yes\n"
        for at in range(size)
    ]
    return HEADER + "".join(rows)


wing = (pathlib.Path(__file__).parent.parent / "examples" / "wing.csv").read_text()

# A search that was twenty times as long found no fewer lengths than these.
assert check(wing, "10") <= 33
assert check(wing, "5") <= 38
check(wing, "0.1")
assert run(wing, "5").stdout == run(wing, "5").stdout

check(bushy_design(100_000), "5")
check(longest_chain(100_000), "0.001")

with open("/dev/full", "w") as full_disk:
    assert run(wing, "5", stdout=full_disk).returncode == 3
