"""Runs the built program, and reads its cutting list into records."""
import os
import re
import subprocess
import tempfile
from decimal import Decimal
from typing import NamedTuple, Optional

from designs import as_csv


def run(design, step, stdout=subprocess.PIPE, stderr=subprocess.PIPE, spools=None, with_empty=()):
    command = [os.environ["PROGRAM"], "-", "--step", step]
    with tempfile.NamedTemporaryFile("w") as file:
        if spools:
            file.write(as_csv(spools))
            file.flush()
            command += ["--materials", file.name]
        sheet = as_csv(design, with_empty)
        return subprocess.run(command, input=sheet, stdout=stdout, stderr=stderr, text=True)


class ListedLine(NamedTuple):
    name: str
    sides: str
    sew_bottom: Decimal
    sew_top: Decimal
    finished: Decimal
    ideal: Decimal


class Batch(NamedTuple):
    material: Optional[str]
    cut: Decimal
    pieces: int
    lines: list[ListedLine]


class Point(NamedTuple):
    name: str
    ideal: Decimal
    finished: Decimal
    deviation: Decimal
    tolerance: Decimal


class Total(NamedTuple):
    material: str
    pieces: Decimal
    lengths: Decimal
    needed: Decimal
    stock: Optional[Decimal] = None
    to_order: Optional[Decimal] = None


class CuttingList(NamedTuple):
    title: str
    pieces: int
    lengths: int
    lengths_before_sharing: int
    batches: list[Batch]
    points: list[Point]
    totals: list[Total]


def rows_of(table):
    """The cells under a table's headings. The tests' names and materials have no spaces."""
    return [row.split() for row in table.splitlines()[1:]]


def read_batches(table, has_materials):
    batches = []
    for cells in rows_of(table):
        # Only a batch's first row has anything before the line's own six cells.
        batch_cells, (name, sides, *numbers) = cells[:-6], cells[-6:]
        if batch_cells:
            material, cut, pieces = batch_cells if has_materials else [None, *batch_cells]
            batches.append(Batch(material, Decimal(cut), int(pieces), lines=[]))
        batches[-1].lines.append(ListedLine(name, sides, *map(Decimal, numbers)))
    return batches


def read_list(output, has_materials):
    heading, cut_table, _, point_table, *rest = output.split("\n\n")
    title, counts = heading.splitlines()
    pieces, lengths, lengths_before_sharing = map(int, re.findall(r"\d+", counts.replace(",", "")))
    batches = read_batches(cut_table, has_materials)
    points = [Point(name, *map(Decimal, numbers)) for name, *numbers in rows_of(point_table)]

    if has_materials:
        total_title, total_table = rest
        assert total_title == "MATERIALS (metres)"
        totals = [Total(name, *map(Decimal, numbers)) for name, *numbers in rows_of(total_table)]
    else:
        assert rest == []
        totals = []

    return CuttingList(title, pieces, lengths, lengths_before_sharing, batches, points, totals)
