#!/usr/bin/env python3
"""Runs the built program on designs of all sizes, and sews each wing again from the printed cuts.

The designs come from designs.py, program.py runs the program and reads its list, and sewing.py is
the model that the list is compared with.
"""
import gc
import os
import random
from collections import Counter
from decimal import Decimal
from typing import NamedTuple

from designs import (
    Line,
    Spool,
    bushy_design,
    lengthened,
    links_design,
    longest_chain,
    read_wing,
    shuffled,
    small_design,
    spools_of,
    with_fixed_cuts,
    with_materials,
)
from program import ListedLine, Point, read_list, run
from sewing import hopeless_points, limit_warnings, sew, side_warnings

# ## Comparing a list with the wing that's sewn from it


def check_counts(printed, step):
    assert printed.title.endswith(f"(mm, in steps of {step})"), printed.title
    assert printed.pieces == sum(batch.pieces for batch in printed.batches)
    assert printed.lengths == len(printed.batches) <= printed.lengths_before_sharing


def check_batches(batches, design, step, sewn):
    places = [(batch.material, -batch.cut) for batch in batches]
    assert places == sorted(set(places))

    lines = {line.name: line for line in design}
    assert sorted(listed.name for batch in batches for listed in batch.lines) == sorted(lines)
    for batch in batches:
        assert batch.cut % step == 0, batch
        assert batch.pieces == sum(2 if lines[each.name].mirrored else 1 for each in batch.lines)
        for listed in batch.lines:
            line, made = lines[listed.name], sewn[listed.name]
            sides = "both" if line.mirrored else "one"
            assert line.material == batch.material and line.fixed_cut in (None, batch.cut), line
            assert made.finished >= 10, line
            assert listed == ListedLine(
                line.name, sides, made.sew_bottom, made.sew_top, made.finished, line.length
            ), line


def check_points(points, design, sewn):
    expected = []
    for line in design:
        if line.tolerance is not None:
            ideal, finished = sewn[line.name].ideal_path, sewn[line.name].finished_path
            assert abs(finished - ideal) <= line.tolerance, line
            expected.append(Point(line.name, ideal, finished, finished - ideal, line.tolerance))
    assert sorted(points) == sorted(expected)


def check_totals(totals, batches, spools):
    pieces, lengths, taken = Counter(), Counter(), Counter()
    for batch in batches:
        waste = spools[batch.material].waste if spools else 0
        pieces[batch.material] += batch.pieces
        lengths[batch.material] += 1
        taken[batch.material] += batch.pieces * (batch.cut + waste)

    assert [total.material for total in totals] == sorted(pieces)
    for total in totals:
        material, needed_mm = total.material, 1000 * total.needed
        assert (total.pieces, total.lengths) == (pieces[material], lengths[material]), total
        assert 0 <= needed_mm - taken[material] < 1 and needed_mm % 1 == 0, total
        if spools:
            stock = spools[material].stock
            assert (total.stock, total.to_order) == (stock, max(total.needed - stock, 0)), total
        else:
            assert (total.stock, total.to_order) == (None, None), total


def check_warnings(stderr, design, step, sewn):
    expected = [*limit_warnings(design, step, sewn), *side_warnings(design)]
    assert sorted(stderr.splitlines()) == sorted(expected), stderr


class Outcome(NamedTuple):
    batch_count: int
    squared_deviations: Decimal  # Added up over the points.
    cuts: dict[str, Decimal]


def check(design, step, sheet=None, spools=None):
    """Checks all that's printed for a design that can be cut, and returns its Outcome.

    Parents have to come first in the design. The program is given `sheet`, if that's another order.
    """
    result = run(sheet or design, step, spools=spools)
    assert result.returncode == 0, result.stderr
    has_materials = design[0].material is not None
    printed = read_list(result.stdout, has_materials)

    cuts = {line.name: batch.cut for batch in printed.batches for line in batch.lines}
    by_material = {spool.material: spool for spool in spools or []}
    sewn = sew(design, cuts, by_material)

    check_counts(printed, step)
    check_batches(printed.batches, design, Decimal(step), sewn)
    check_points(printed.points, design, sewn)
    check_warnings(result.stderr, design, Decimal(step), sewn)
    if has_materials:
        check_totals(printed.totals, printed.batches, by_material)

    return Outcome(len(printed.batches), sum(point.deviation**2 for point in printed.points), cuts)


def check_shuffled(design, step, rng):
    """Returns whether the design could be cut."""
    sheet, messages = shuffled(design, rng), hopeless_points(design, Decimal(step))
    if not messages:
        assert check(design, step, sheet) == check(design, step), sheet
        return True

    result = run(sheet, step)
    assert (result.returncode, result.stdout) == (1, ""), sheet
    assert sorted(result.stderr.splitlines()[:-1]) == sorted(messages), sheet
    return False


# ## What the tests share

WING = read_wing()

# The last two would be swapped if they were sorted by their UTF-16.
MATERIALS = ["red", "Red", "DC120", "DC60", "\u00e9cru", "\uff21", "\U0001f9f5"]

TESTS = []


def test(function):
    """Each test is given random numbers of its own, so adding one changes no other's inputs."""
    TESTS.append(function)
    return function


def retrims(step, extra):
    """Yields each upper of the wing, and a design that lengthens it and fixes the other cuts."""
    made = check(WING, step).cuts
    for upper in [line.name for line in WING if line.tolerance is not None]:
        others = {name: cut for name, cut in made.items() if name != upper}
        yield upper, with_fixed_cuts(lengthened(WING, upper, extra), others)


# ## Sharing


@test
def the_wing_shares_its_lengths(_rng):
    # These are what the search finds today, and not the very fewest: 37 is possible in steps of 5.
    assert check(WING, "10").batch_count <= 33
    assert check(WING, "5").batch_count <= 38
    check(WING, "0.1")


@test
def a_second_run_gives_the_same_list(_rng):
    assert run(WING, "5").stdout == run(WING, "5").stdout


@test
def tolerance_that_saves_no_length_is_given_back(_rng):
    # If it weren't, the squared deviations would come to over 700.
    outcome = check(bushy_design(60), "1")
    assert outcome.batch_count <= 54 and outcome.squared_deviations <= 60


@test
def short_links_stay_long_enough_to_sew(_rng):
    check(links_design(200), "1")


# ## Refusals, and the order of the rows


@test
def one_run_names_every_short_line_and_no_impossible_point(_rng):
    design = bushy_design(100_000)
    result = run(design, "2000")
    assert (result.returncode, result.stdout) == (2, "")
    assert sorted(result.stderr.splitlines()) == sorted(
        f"linecut: {line.name} is too short: it's {line.length.normalize():f} mm, "
        "and the least that a step of 2000 mm allows is 2010 mm"
        for line in design
        if line.length < 2010
    )


@test
def large_designs_get_their_list_or_refusal_in_any_order(rng):
    assert check_shuffled(WING, "5", rng)
    assert not check_shuffled(WING, "50", rng)
    assert not check_shuffled(bushy_design(100_000), "20", rng)


@test
def small_designs_get_their_list_or_refusal_in_any_order(rng):
    outcomes = Counter(
        check_shuffled(small_design(rng), rng.choice(["0.001", "0.1", "2.5", "5", "10"]), rng)
        for _ in range(200)
    )
    assert min(outcomes[True], outcomes[False]) >= 50, outcomes


# ## Materials


@test
def waste_stock_and_the_order_of_either_sheet_change_no_cut(rng):
    for _ in range(100):
        plain, used = small_design(rng), rng.sample(MATERIALS, rng.randint(1, 4))
        check(with_materials(plain, used, rng), "0.001")
        design = with_materials(plain, used, rng, empty=0.5)
        first = check(design, "0.001", spools=spools_of(MATERIALS, rng))
        second = check(design, "0.001", shuffled(design, rng), spools_of(MATERIALS, rng))
        assert second == first, design


@test
def a_wing_of_one_material_gets_the_same_cuts_as_with_none(rng):
    assert check(with_materials(WING, ["red"], rng), "5") == check(WING, "5")


@test
def sharing_by_material_beats_splitting_up_a_list_that_knew_of_none(rng):
    mixed, blind_cuts = with_materials(WING, MATERIALS[:3], rng), check(WING, "5").cuts
    split_up = {(line.material, blind_cuts[line.name]) for line in mixed}
    assert check(mixed, "5").batch_count < len(split_up)


# ## Fixed cuts


@test
def fixing_none_or_all_of_a_lists_cuts_changes_nothing(_rng):
    assert run(WING, "5", with_empty=["fixed_cut"]).stdout == run(WING, "5").stdout
    first = check(WING, "5")
    assert check(with_fixed_cuts(WING, first.cuts), "5") == first


@test
def any_upper_can_be_retrimmed_among_lines_that_are_already_made(_rng):
    for _, design in retrims("5", 15):
        check(design, "5")


@test
def a_small_retrim_is_neither_undone_nor_made_larger_to_join_a_fixed_line(_rng):
    first = {upper: check(design, "1").cuts[upper] for upper, design in retrims("1", 0)}
    for extra in (3, 5):
        for upper, design in retrims("1", extra):
            assert check(design, "1").cuts[upper] == first[upper] + extra, upper


@test
def any_one_line_can_be_fixed_far_from_its_ideal(rng):
    mixed, made = with_materials(WING, MATERIALS[:3], rng), check(WING, "5").cuts
    for name in rng.sample(sorted(made), 6):
        design = with_fixed_cuts(mixed, {name: made[name] + rng.choice([-60, 35])})
        assert check(design, "5", shuffled(design, rng)) == check(design, "5"), name


@test
def lines_on_either_side_of_their_usual_limits_get_just_their_warnings(rng):
    for _ in range(200):
        design, step = small_design(rng), rng.choice(["0.001", "1", "5"])
        if hopeless_points(design, Decimal(step)):
            continue
        for name in sorted({line.parent for line in design} - {None}):
            check(with_fixed_cuts(design, {name: rng.randrange(1030, 1120, 5)}), step)


@test
def however_many_lines_are_fixed_the_free_ones_find_only_each_other(_rng):
    crowd = [
        Line(f"L{at}", None, length, 0, 0, tolerance=4, fixed_cut=length)
        for at, length in enumerate(range(1000, 501_000, 10))
    ]
    free = [
        Line("x", None, 1001, 0, 0, tolerance=30),
        Line("y", None, 1045, 0, 0, tolerance=30),
        Line("alone", None, 2001, 0, 0, tolerance=1),
    ]
    cuts = check(crowd + free, "1").cuts
    assert (cuts["x"], cuts["y"], cuts["alone"]) == (1023, 1023, 2001)


# ## The largest designs


@test
def the_largest_designs_are_cut(_rng):
    check(bushy_design(100_000), "5")
    check(longest_chain(100_000), "0.001")


@test
def the_largest_designs_are_cut_from_materials(rng):
    many = [f"M{at}" for at in range(30_000)]
    bushy = with_materials(bushy_design(100_000), many, rng, empty=0.5)
    check(bushy, "5", spools=spools_of(many, rng))
    largest = [Spool("red", 1_000_000, 1_000_000, 1_000_000, 1_000_000)]
    check(with_materials(longest_chain(100_000), ["red"], rng, empty=0.5), "0.001", spools=largest)


@test
def the_largest_designs_are_cut_around_fixed_cuts(_rng):
    check(with_fixed_cuts(bushy_design(100_000), {"L0": 1000, "L99999": 4700}), "5")
    check(with_fixed_cuts(longest_chain(100_000, allowance=0), {"L7": 10}), "0.001")


# ## Output that's lost


@test
def a_list_that_cannot_be_written_exits_with_3(_rng):
    with open("/dev/full", "w") as full_disk:
        assert run(WING, "5", stdout=full_disk).returncode == 3


@test
def a_warning_that_cannot_be_written_changes_neither_the_list_nor_the_exit_code(_rng):
    mistyped = [
        Line("A", None, 4000, 50, 50, tolerance=None, fixed_cut=4000),
        Line("a1", "A", 1000, 50, 50, tolerance=5),
    ]
    unread, closed_pipe = os.pipe()
    os.close(unread)
    with open("/dev/full", "w") as full_disk:
        for stderr in (full_disk, closed_pipe):
            result = run(mistyped, "5", stderr=stderr)
            assert (result.returncode, result.stdout) == (0, run(mistyped, "5").stdout)


if __name__ == "__main__":
    gc.disable()  # The records form no cycles, and searching the large designs for any is slow.
    for each in TESTS:
        each(random.Random(each.__name__))
