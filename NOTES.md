# Notes

## Open questions for the owner
- **Is it the cut length that falls on the step?** I took it so: the length on the cutting table, with both allowances in it, is a multiple of the step. The finished length is whatever that leaves.
- **How far may one line move from its ideal length?** The spec only limits whole paths. With no other limit, a main line could gain a metre and the lines above it lose one. So a line may be rounded down or up, or moved further, but then by no more than the tightest tolerance of the points that it carries.
- **Is one row enough for a mirrored pair?** I took it so. A design lists half of the wing, and a mirrored row stands for the left line and the right one. The two sides can't be given different tolerances.

## Rules that must always hold
1. Every attachment point ends up within its tolerance of where I designed it.
2. If that can't be done, I get no cutting list, and I'm told which branch is impossible. I'm never told so about a branch that could be cut.
3. The left and right lines of a mirrored pair are the same length.
4. Each sewing allowance is in the cut length exactly once, and never counts toward a finished length or a deviation.
5. Every length on the list is one that I can cut, and leaves some line once it's sewn.
6. Sharing lengths never breaks these rules, and never gives me more different lengths than plain rounding would.
7. The deviation that's printed is the one that I'll get from the printed cuts.
