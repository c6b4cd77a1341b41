# Notes

## Rules that must always hold
1. Every attachment point ends up within its tolerance of where I designed it.
2. If that can't be done, I get no cutting list, and I'm told which branch is impossible. I'm told that a branch is impossible only if no cuts on the step could meet it, however far its lines without a fixed cut were moved.
3. The left and right lines of a mirrored pair are the same length, and carry the same lines.
4. Each sewing allowance is in the cut length exactly once, whichever sheet gave it, and never counts toward a finished length or a deviation. Waste is never in a cut.
5. Every length on the list is one that I can cut, and no line on it finishes shorter than 10 mm.
6. No batch mixes materials. Sharing lengths never breaks these rules, and never gives me more batches than I had before it.
7. The deviation that's printed is the one that I'll get from the printed cuts.
8. Every row that I wrote for a line is on the cutting list, or I get no list.
9. The metres needed of a material are enough for all of its printed pieces and their waste, with less than a millimetre over.
10. A line with a fixed cut is never listed with any other cut.
11. No line is listed past its usual limit unless I fixed it there, or a warning names it.
12. A warning never changes the list or the exit code.

## Other rules

### Reading either sheet
- Each file has to be UTF-8. Cells may be separated by commas, tabs, bars or semicolons. With semicolons, numbers have a decimal comma.
- Rows and columns may come in any order, and headings may be in any case. The first row with anything in it has the headings, so there can be no title.
- Any later row is empty, and is ignored, if it has nothing in the columns that its sheet has to have. So a row with only a note, a `material` or a `fixed_cut` is empty in a design, but one with only a material is a mistake in the sheet of materials.
- A line break is an LF or a CR, so a CR by itself in a quoted cell is refused too. A quote that's never closed gets the same message. Unicode's other line separators end no line of the file, and are ordinary characters.
- Only plain spaces and tabs around a cell are dropped. A name's or a material's case and invisible characters count, such as a no-break space, so two different ones may look the same on the list.
- Every number, and the step, has at most three decimal places and is at most 1,000,000. Anything finer is refused, and not rounded.

### Bad input
- A repeated name, an unknown parent, a loop, a point with no tolerance and a tolerance on a line that carries others are all refused. So is a centre line that's joined to both of a pair, as it's a single line on a mirrored one.
- A design with two `material` columns, or two `fixed_cut` columns, is refused, unless no line has anything in either.
- With a sheet of materials, a design still needs its `sew_bottom` and `sew_top` headings. That sheet's rows are all checked, even those that no line uses.
- A mistake in reading either sheet is reported first, and by itself, starting with the sheet of materials. A length of 0 or less is such a mistake. After that, one run names every line that's too short, fixed or not, and every bad fixed cut.
- Only one heading that's nearly right is named in a run, one for `material` before one for `fixed_cut`. It's reported ahead of a missing column or a bad number.
- A missing column is reported on the headings' line. It's only noticed at the first row, so a design with no rows is said to have no lines.
- Every line that lacks a material is named in one run. Of the materials that aren't in their sheet, only the first in the design's file is.

### Choosing the cuts
- A point that's off by exactly its tolerance is within it.
- A point's whole tolerance may be spent to save one batch that holds a free line, even one of another material. Equal cuts of different materials count for nothing, so sharing may part them.
- A free line may take a fixed line's cut so that two others can share a new length without raising the count of lengths, even if that undoes its retrim. A tighter tolerance on its point, or fixing its new cut, prevents that.
- Where a main's usual limits are lifted, the top of each line is put as near to its ideal as it can be, so a fixed cut is made up for by the lines next to it. Those that this takes past their limit may be moved from there by a step plus their tightest tolerance, to share a length or lessen a deviation.
- The same design, allowances and step always give the same cuts. Any edit to the design but the order of its rows, even to a name, may change the cuts of other lines, so a line from an earlier list may only be kept by fixing its cut.
- No cut is ever over 4 km, which is the most that a length, two allowances and a tolerance come to.

### What's printed
- Every impossible point is named in one run. Only fixed cuts can keep points that could each be met from being met together. Then the line where their paths part is named, and a conflict further toward the harness may only show once that one is mended.
- An impossible point's "closest cuts" are the best for that point alone, with its fixed cuts kept, whatever they would do to the others. If too long and too short tie, the longer is given.
- Warnings are printed just before the list, so they're still given if it then can't be written.
- Materials are put in order by character code. Points are listed branch by branch, and otherwise in the file's order.
