"""A model that sews a wing from its cuts, and works out what the program should say of it."""
import math
from decimal import Decimal
from typing import NamedTuple


class SewnLine(NamedTuple):
    sew_bottom: Decimal
    sew_top: Decimal
    finished: Decimal

    # These two are from the harness to the top of this line.
    ideal_path: Decimal
    finished_path: Decimal


def sew(design, cuts, spools):
    """Gives each line by its name. `cuts` are by name too, and `spools` by material."""
    sewn = {}
    for line in design:
        bottom = spools[line.material].sew_bottom if line.sew_bottom is None else line.sew_bottom
        top = spools[line.material].sew_top if line.sew_top is None else line.sew_top
        finished = cuts[line.name] - bottom - top
        ideal_path, finished_path = line.length, finished
        if line.parent:
            ideal_path += sewn[line.parent].ideal_path
            finished_path += sewn[line.parent].finished_path
        sewn[line.name] = SewnLine(bottom, top, finished, ideal_path, finished_path)
    return sewn


def limit_warnings(design, step, sewn):
    """One for each free line whose finished length has changed by more than its usual limit."""
    tightest = {
        line.name: math.inf if line.tolerance is None else line.tolerance for line in design
    }
    for line in reversed(design):
        if line.parent:
            tightest[line.parent] = min(tightest[line.parent], tightest[line.name])
        change = sewn[line.name].finished - line.length
        if line.fixed_cut is None and abs(change) >= step and abs(change) > tightest[line.name]:
            yield (
                f"linecut: warning: {line.name} finishes {change.normalize():+f} mm "
                "from its ideal, to make up for a fixed cut"
            )


def side_warnings(design):
    """One for each single line that's the parent of a mirrored one."""
    singles = {line.name for line in design if not line.mirrored}
    for name in singles & {line.parent for line in design if line.mirrored}:
        yield f"linecut: warning: {name} is a single line, but carries mirrored lines"


def hopeless_points(design, step):
    """A message for each point that's too far from a whole number of steps.

    These are all that can make a design with no fixed cuts impossible.
    """
    paths, messages = {None: ([], 0)}, []
    for line in design:
        names, ideal = paths[line.parent]
        names = names + [line.name]
        ideal += line.length + line.sew_bottom + line.sew_top
        paths[line.name] = (names, ideal)

        over = ideal % step
        closest = min(step - over, -over, key=abs)
        if line.tolerance is not None and abs(closest) > line.tolerance:
            messages.append(
                f"linecut: impossible branch {' > '.join(names)}: the closest cuts are off by "
                f"{closest.normalize():+f} mm, and the tolerance is {line.tolerance} mm"
            )
    return messages
