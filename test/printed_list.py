#!/usr/bin/env python3
"""Runs the built program on designs of all sizes, and sews each wing again from the printed cuts."""
import math
import os
import random
import re
import subprocess
import tempfile
from collections import Counter
from decimal import Decimal

from designs import (
    Line,
    Spool,
    as_csv,
    bushy_design,
    lengthened,
    links_design,
    longest_chain,
    read_wing,
    shuffled,
    small_design,
    spools_of,
    with_fixed_cuts,
    with_materials,
)


def run(design, step, stdout=subprocess.PIPE, stderr=subprocess.PIPE, spools=None, with_empty=()):
    command = [os.environ["PROGRAM"], "-", "--step", step]
    with tempfile.NamedTemporaryFile("w") as file:
        if spools:
            file.write(as_csv(spools))
            file.flush()
            command += ["--materials", file.name]
        sheet = as_csv(design, with_empty)
        return subprocess.run(command, input=sheet, stdout=stdout, stderr=stderr, text=True)


def check_totals(table, pieces, usual):
    """`pieces` has the printed count for each material and cut, and `usual` each material's row."""
    counts, batches, taken = Counter(), Counter(), Counter()
    for (material, cut), count in pieces.items():
        counts[material] += count
        batches[material] += 1
        taken[material] += count * (cut + (usual[material].waste if usual else 0))

    rows = [row.split() for row in table.splitlines()[1:]]
    assert [cells[0] for cells in rows] == sorted(counts)
    for material, *cells in rows:
        count, lengths, needed, *supply = map(Decimal, cells)
        assert (count, lengths) == (counts[material], batches[material]), material
        assert 0 <= 1000 * needed - taken[material] < 1 and 1000 * needed % 1 == 0, material
        if usual:
            stock = usual[material].stock
            assert supply == [stock, max(needed - stock, 0)], material
        else:
            assert supply == [], material


def limit_warnings(design, step, changes):
    """One for each free line whose finished length has changed by more than its usual limit."""
    tightest = {line.name: math.inf if line.tolerance is None else line.tolerance for line in design}
    for line in reversed(design):
        if line.parent:
            tightest[line.parent] = min(tightest[line.parent], tightest[line.name])
        change = changes[line.name]
        if line.fixed_cut is None and abs(change) >= step and abs(change) > tightest[line.name]:
            yield (
                f"linecut: warning: {line.name} finishes {change.normalize():+f} mm "
                "from its ideal, to make up for a fixed cut"
            )


def side_warnings(design):
    """One for each single line that's the parent of a mirrored one."""
    singles = {line.name for line in design if not line.mirrored}
    for name in singles & {line.parent for line in design if line.mirrored}:
        yield f"linecut: warning: {name} is a single line, but carries mirrored lines"


def check(design, step, sheet=None, spools=None):
    """Returns how many batches there are, the points' squared deviations added up, and the cuts.

    Parents have to come first in the design. The program is given `sheet`, if that's another order.
    """
    result = run(sheet or design, step, spools=spools)
    assert result.returncode == 0, result.stderr
    heading, cut_table, _, point_table, *totals = result.stdout.split("\n\n")
    usual = {spool.material: spool for spool in spools or []}
    has_materials = design[0].material is not None

    cuts, pieces, shown = {}, {}, {}
    for row in cut_table.splitlines()[1:]:
        cells = row.split()
        if len(cells) == (9 if has_materials else 8):
            material = cells.pop(0) if has_materials else None
            cut = Decimal(cells[0])
            assert cut % Decimal(step) == 0 and (material, cut) not in pieces, row
            pieces[material, cut] = int(cells[1])
        name, sides, *numbers = cells[-6:]
        assert name not in cuts, row
        cuts[name] = cut
        shown[name] = [material, sides, *map(Decimal, numbers)]

    paths, points, changes, needed = {None: (0, 0)}, {}, {}, Counter()
    for line in design:
        name, material = line.name, line.material
        bottom = usual[material].sew_bottom if line.sew_bottom is None else line.sew_bottom
        top = usual[material].sew_top if line.sew_top is None else line.sew_top
        finished = cuts[name] - bottom - top
        changes[name] = finished - line.length
        assert finished >= 10, name
        assert line.fixed_cut in (None, cuts[name]), name
        sides = "both" if line.mirrored else "one"
        assert shown[name] == [material, sides, bottom, top, finished, line.length], name
        needed[material, cuts[name]] += 2 if line.mirrored else 1

        ideal_below, finished_below = paths[line.parent]
        paths[name] = (ideal_below + line.length, finished_below + finished)
        if line.tolerance is not None:
            deviation = paths[name][1] - paths[name][0]
            assert abs(deviation) <= line.tolerance, name
            points[name] = [*paths[name], deviation, line.tolerance]

    warnings = [*limit_warnings(design, Decimal(step), changes), *side_warnings(design)]
    assert sorted(result.stderr.splitlines()) == sorted(warnings), result.stderr

    point_rows = [row.split() for row in point_table.splitlines()[1:]]
    assert {cells[0]: list(map(Decimal, cells[1:])) for cells in point_rows} == points
    assert pieces == needed
    assert len(point_rows) == len(points) and len(cuts) == len(paths) - 1
    assert list(pieces) == sorted(pieces, key=lambda batch: (batch[0], -batch[1]))
    if has_materials:
        title, table = totals
        assert title == "MATERIALS (metres)"
        check_totals(table, pieces, usual)
    else:
        assert totals == []
    assert f"(mm, in steps of {step})\n" in heading

    counts = [int(count) for count in re.findall(r"\d+", heading.splitlines()[1].replace(",", ""))]
    assert counts[:2] == [sum(pieces.values()), len(pieces)] and counts[1] <= counts[2], heading
    return len(pieces), sum(point[2] ** 2 for point in points.values()), cuts


def hopeless_points(design, step):
    """A message for each point that's too far from a whole number of steps.

    These are all that can make a design with no fixed cuts impossible.
    """
    paths, messages = {None: ([], 0)}, []
    for line in design:
        names, ideal = paths[line.parent]
        names = names + [line.name]
        ideal += line.length + line.sew_bottom + line.sew_top
        paths[line.name] = (names, ideal)

        over = ideal % step
        closest = min(step - over, -over, key=abs)
        if line.tolerance is not None and abs(closest) > line.tolerance:
            messages.append(
                f"linecut: impossible branch {' > '.join(names)}: the closest cuts are off by "
                f"{closest.normalize():+f} mm, and the tolerance is {line.tolerance} mm"
            )
    return messages


def check_shuffled(design, step, rng):
    """Returns whether the design could be cut."""
    sheet, messages = shuffled(design, rng), hopeless_points(design, Decimal(step))
    if not messages:
        assert check(design, step, sheet) == check(design, step), sheet
        return True

    result = run(sheet, step)
    assert (result.returncode, result.stdout) == (1, ""), sheet
    assert sorted(result.stderr.splitlines()[:-1]) == sorted(messages), sheet
    return False


WING = read_wing()

# The last two would be swapped if they were sorted by their UTF-16.
MATERIALS = ["red", "Red", "DC120", "DC60", "\u00e9cru", "\uff21", "\U0001f9f5"]

TESTS = []


def test(function):
    """Each test is given random numbers of its own, so adding one changes no other's inputs."""
    TESTS.append(function)
    return function


def retrims(step, extra):
    """Yields each upper of the wing, and a design that lengthens it and keeps all the other cuts."""
    made = check(WING, step)[2]
    for upper in [line.name for line in WING if line.tolerance is not None]:
        others = {name: cut for name, cut in made.items() if name != upper}
        yield upper, with_fixed_cuts(lengthened(WING, upper, extra), others)


# ## Sharing


@test
def the_wing_shares_its_lengths(_rng):
    # These are what the search finds today, and not the very fewest: 37 is possible in steps of 5.
    assert check(WING, "10")[0] <= 33
    assert check(WING, "5")[0] <= 38
    check(WING, "0.1")


@test
def a_second_run_gives_the_same_list(_rng):
    assert run(WING, "5").stdout == run(WING, "5").stdout


@test
def tolerance_that_saves_no_length_is_given_back(_rng):
    # If it weren't, these errors would be over 700.
    lengths, squared_errors, _ = check(bushy_design(60), "1")
    assert lengths <= 54 and squared_errors <= 60


@test
def short_links_stay_long_enough_to_sew(_rng):
    check(links_design(200), "1")


# ## Refusals, and the order of the rows


@test
def one_run_names_every_short_line_and_no_impossible_point(_rng):
    design = bushy_design(100_000)
    result = run(design, "2000")
    assert (result.returncode, result.stdout) == (2, "")
    assert sorted(result.stderr.splitlines()) == sorted(
        f"linecut: {line.name} is too short: it's {line.length.normalize():f} mm, "
        "and the least that a step of 2000 mm allows is 2010 mm"
        for line in design
        if line.length < 2010
    )


@test
def large_designs_get_their_list_or_refusal_in_any_order(rng):
    assert check_shuffled(WING, "5", rng)
    assert not check_shuffled(WING, "50", rng)
    assert not check_shuffled(bushy_design(100_000), "20", rng)


@test
def small_designs_get_their_list_or_refusal_in_any_order(rng):
    outcomes = Counter(
        check_shuffled(small_design(rng), rng.choice(["0.001", "0.1", "2.5", "5", "10"]), rng)
        for _ in range(200)
    )
    assert min(outcomes[True], outcomes[False]) >= 50, outcomes


# ## Materials


@test
def waste_stock_and_the_order_of_either_sheet_change_no_cut(rng):
    for _ in range(100):
        plain, used = small_design(rng), rng.sample(MATERIALS, rng.randint(1, 4))
        check(with_materials(plain, used, rng), "0.001")
        design = with_materials(plain, used, rng, empty=0.5)
        first = check(design, "0.001", spools=spools_of(MATERIALS, rng))
        second = check(design, "0.001", shuffled(design, rng), spools_of(MATERIALS, rng))
        assert second == first, design


@test
def a_wing_of_one_material_gets_the_same_cuts_as_with_none(rng):
    assert check(with_materials(WING, ["red"], rng), "5") == check(WING, "5")


@test
def sharing_by_material_beats_splitting_up_a_list_that_knew_of_none(rng):
    mixed, blind_cuts = with_materials(WING, MATERIALS[:3], rng), check(WING, "5")[2]
    split_up = {(line.material, blind_cuts[line.name]) for line in mixed}
    assert check(mixed, "5")[0] < len(split_up)


# ## Fixed cuts


@test
def fixing_none_or_all_of_a_lists_cuts_changes_nothing(_rng):
    assert run(WING, "5", with_empty=["fixed_cut"]).stdout == run(WING, "5").stdout
    first = check(WING, "5")
    assert check(with_fixed_cuts(WING, first[2]), "5") == first


@test
def any_upper_can_be_retrimmed_among_lines_that_are_already_made(_rng):
    for _, design in retrims("5", 15):
        check(design, "5")


@test
def a_small_retrim_is_neither_undone_nor_made_larger_to_join_a_fixed_line(_rng):
    first = {upper: check(design, "1")[2][upper] for upper, design in retrims("1", 0)}
    for extra in (3, 5):
        for upper, design in retrims("1", extra):
            assert check(design, "1")[2][upper] == first[upper] + extra, upper


@test
def any_one_line_can_be_fixed_far_from_its_ideal(rng):
    mixed, made = with_materials(WING, MATERIALS[:3], rng), check(WING, "5")[2]
    for name in rng.sample(sorted(made), 6):
        design = with_fixed_cuts(mixed, {name: made[name] + rng.choice([-60, 35])})
        assert check(design, "5", shuffled(design, rng)) == check(design, "5"), name


@test
def lines_on_either_side_of_their_usual_limits_get_just_their_warnings(rng):
    for _ in range(200):
        design, step = small_design(rng), rng.choice(["0.001", "1", "5"])
        if hopeless_points(design, Decimal(step)):
            continue
        for name in sorted({line.parent for line in design} - {None}):
            check(with_fixed_cuts(design, {name: rng.randrange(1030, 1120, 5)}), step)


@test
def however_many_lines_are_fixed_the_free_ones_find_only_each_other(_rng):
    crowd = [
        Line(f"L{at}", None, length, 0, 0, tolerance=4, fixed_cut=length)
        for at, length in enumerate(range(1000, 501_000, 10))
    ]
    free = [
        Line("x", None, 1001, 0, 0, tolerance=30),
        Line("y", None, 1045, 0, 0, tolerance=30),
        Line("alone", None, 2001, 0, 0, tolerance=1),
    ]
    cuts = check(crowd + free, "1")[2]
    assert (cuts["x"], cuts["y"], cuts["alone"]) == (1023, 1023, 2001)


# ## The largest designs


@test
def the_largest_designs_are_cut(_rng):
    check(bushy_design(100_000), "5")
    check(longest_chain(100_000), "0.001")


@test
def the_largest_designs_are_cut_from_materials(rng):
    many = [f"M{at}" for at in range(30_000)]
    bushy = with_materials(bushy_design(100_000), many, rng, empty=0.5)
    check(bushy, "5", spools=spools_of(many, rng))
    largest = [Spool("red", 1_000_000, 1_000_000, 1_000_000, 1_000_000)]
    check(with_materials(longest_chain(100_000), ["red"], rng, empty=0.5), "0.001", spools=largest)


@test
def the_largest_designs_are_cut_around_fixed_cuts(_rng):
    check(with_fixed_cuts(bushy_design(100_000), {"L0": 1000, "L99999": 4700}), "5")
    check(with_fixed_cuts(longest_chain(100_000, allowance=0), {"L7": 10}), "0.001")


# ## Output that's lost


@test
def a_list_that_cannot_be_written_exits_with_3(_rng):
    with open("/dev/full", "w") as full_disk:
        assert run(WING, "5", stdout=full_disk).returncode == 3


@test
def a_warning_that_cannot_be_written_changes_neither_the_list_nor_the_exit_code(_rng):
    mistyped = [
        Line("A", None, 4000, 50, 50, tolerance=None, fixed_cut=4000),
        Line("a1", "A", 1000, 50, 50, tolerance=5),
    ]
    unread, closed_pipe = os.pipe()
    os.close(unread)
    with open("/dev/full", "w") as full_disk:
        for stderr in (full_disk, closed_pipe):
            result = run(mistyped, "5", stderr=stderr)
            assert (result.returncode, result.stdout) == (0, run(mistyped, "5").stdout)


if __name__ == "__main__":
    for each in TESTS:
        each(random.Random(each.__name__))
