"""The designs and sheets of materials that printed_list.py tries, as lists of records."""
import csv
import pathlib
import random
from decimal import Decimal
from typing import NamedTuple, Optional


class Line(NamedTuple):
    """A design's row. A design is a list of these, with parents first. An empty cell is None."""

    name: str
    parent: Optional[str]
    length: Decimal
    sew_bottom: Optional[Decimal]
    sew_top: Optional[Decimal]
    tolerance: Optional[Decimal]
    mirrored: bool = True
    material: Optional[str] = None
    fixed_cut: Optional[Decimal] = None


class Spool(NamedTuple):
    material: str
    sew_bottom: Decimal
    sew_top: Decimal
    waste: Decimal
    stock: Decimal


def as_csv(rows, with_empty=()):
    """An optional column that no row fills in is left out, unless it's in `with_empty`."""

    def cell(value):
        if isinstance(value, bool):
            return "yes" if value else "no"
        return "" if value is None else str(value)

    columns = [
        name
        for name in rows[0]._fields
        if name not in ("material", "fixed_cut")
        or name in with_empty
        or any(getattr(row, name) is not None for row in rows)
    ]
    table = [columns] + [[cell(getattr(row, name)) for name in columns] for row in rows]
    return "".join(",".join(cells) + "\n" for cells in table)


def shuffled(rows, rng):
    return rng.sample(rows, len(rows))


# ## Designs


def read_wing():
    with open(pathlib.Path(__file__).parent.parent / "examples" / "wing.csv") as file:
        return [
            Line(
                row["name"],
                row["parent"] or None,
                Decimal(row["length"]),
                Decimal(row["sew_bottom"]),
                Decimal(row["sew_top"]),
                Decimal(row["tolerance"]) if row["tolerance"] else None,
                row["mirrored"] == "yes",
            )
            for row in csv.DictReader(file)
        ]


def random_length(rng, low, high, places):
    return Decimal(f"{rng.uniform(low, high):.{places}f}")


def small_design(rng):
    """Its lines are close in length, so that pairs and single lines end up in the same batch."""
    parents = [rng.choice([None, *range(at)]) for at in range(rng.randint(1, 10))]
    design = []
    for at, parent in enumerate(parents):
        mirrored = (parent is not None and design[parent].mirrored) or rng.random() < 0.4
        tolerance = None if at in parents else Decimal(rng.choice(["0", "0.05", "1.5", "4", "10"]))
        design.append(
            Line(
                name=f"L{at}",
                parent=None if parent is None else f"L{parent}",
                length=random_length(rng, 990, 1010, places=3),
                sew_bottom=Decimal(rng.choice(["0", "50", "52.25"])),
                sew_top=Decimal(rng.choice(["40", "45.5"])),
                tolerance=tolerance,
                mirrored=mirrored,
            )
        )
    return design


def links_design(size):
    """Its lines are as short as a step of 1 allows, or nearly, and their tolerances are longer."""
    rng = random.Random(3)
    return [
        Line(
            name=f"L{at}",
            parent=None,
            length=random_length(rng, 11, 20, places=1),
            sew_bottom=rng.randint(0, 10 * size),
            sew_top=40,
            tolerance=30,
        )
        for at in range(size)
    ]


def bushy_design(size):
    """A single main, with four lines on each line that doesn't end at the wing."""
    rng = random.Random(1)
    return [
        Line(
            name=f"L{at}",
            parent=f"L{(at - 1) // 4}" if at else None,
            length=random_length(rng, 300, 5000, places=1),
            sew_bottom=60,
            sew_top=45,
            tolerance=rng.randint(3, 12) if 4 * at + 1 >= size else None,
            mirrored=at > 0,
        )
        for at in range(size)
    ]


def longest_chain(size, allowance=1_000_000):
    return [
        Line(
            name=f"L{at}",
            parent=f"L{at - 1}" if at else None,
            length=1_000_000 - at % 7,
            sew_bottom=allowance,
            sew_top=allowance,
            tolerance=1_000_000 if at == size - 1 else None,
        )
        for at in range(size)
    ]


# ## Edits to a design


def with_materials(design, materials, rng, empty=0.0):
    """Draws a material for each line, and leaves this share of the allowances empty."""
    return [
        line._replace(
            sew_bottom=None if rng.random() < empty else line.sew_bottom,
            sew_top=None if rng.random() < empty else line.sew_top,
            material=rng.choice(materials),
        )
        for line in design
    ]


def with_fixed_cuts(design, cuts):
    return [line._replace(fixed_cut=cuts.get(line.name)) for line in design]


def lengthened(design, name, extra):
    return [
        line._replace(length=line.length + extra) if line.name == name else line for line in design
    ]


# ## Sheets of materials


def spools_of(materials, rng):
    """The allowances are always the same, but waste, stock and the order of the rows are drawn."""
    amounts = [Decimal(amount) for amount in ["0", "0.001", "2.2", "15", "1000000"]]
    spools = [
        Spool(
            material,
            sew_bottom=50 + at % 3,
            sew_top=Decimal("40.25") + at % 5,
            waste=rng.choice(amounts),
            stock=rng.choice(amounts),
        )
        for at, material in enumerate(materials)
    ]
    return shuffled(spools, rng)
