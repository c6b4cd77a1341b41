# Notes

## Open questions for the owner
- **Should a free line ever be moved onto a fixed line's cut?** It still can be, in one way. Two free lines may only leave fixed batches for a new one if the count of lengths doesn't rise. So a third may be put on a fixed line's cut to make room, within its tolerance, even if that undoes its retrim. I kept to your order, with the fewest free batches first. A tighter tolerance on that point, or fixing its new cut, prevents it.

## Rules that must always hold
1. Every attachment point ends up within its tolerance of where I designed it.
2. If that can't be done, I get no cutting list, and I'm told which branch is impossible. I'm told that a branch is impossible only if no cuts on the step could meet it, however far its lines without a fixed cut were moved.
3. The left and right lines of a mirrored pair are the same length, and carry the same lines.
4. Each sewing allowance is in the cut length exactly once, whichever sheet gave it, and never counts toward a finished length or a deviation. Waste is never in a cut.
5. Every length on the list is one that I can cut, and no line on it finishes shorter than 10 mm.
6. No batch mixes materials. Sharing lengths never breaks these rules, and never gives me more batches than I had before it.
7. The deviation that's printed is the one that I'll get from the printed cuts.
8. Every row that I wrote for a line is on the cutting list, or I get no list.
9. The metres needed of a material are enough for all of its printed pieces and their waste, with less than a millimetre over.
10. A line with a fixed cut is never listed with any other cut.
11. A design with no fixed cuts gets exactly the answer that it got before there were any, apart from the refusal of a heading that's nearly right, and the warning about a single line.
12. No line is listed past its usual limit unless I fixed it there, or a warning names it.
13. A warning never changes the list or the exit code.

## Other rules
- It's the cut length, with both allowances in it, that falls on the step. The finished length is whatever that leaves.
- One row stands for a mirrored pair, so its two sides can't be given different tolerances. Left and right lines that are given as rows of their own aren't tied together.
- A single line may not hang on a mirrored pair. That also refuses a centre line that's joined to both of a pair.
- Names and materials are compared exactly, with their case and any invisible characters, such as a no-break space. So two different names may look the same on the list. Only plain spaces and tabs around a cell are dropped.
- Lengths, allowances, tolerances and the step have at most three decimal places, and are at most 1,000,000 mm. Anything finer is refused, and not rounded. The same goes for fixed cuts and waste, and for stock in metres.
- A length of 0 or less is refused as a bad cell, with its line of the file, and isn't named along with the lines that are too short.
- A point that's off by exactly its tolerance is within it.
- Fewer batches that hold a free line come first, then smaller deviations at the points, and then smaller changes to single lines. So a point's whole tolerance may be spent to save one such batch, even one of another material. Equal cuts of different materials count for nothing, so sharing may part them.
- A design that's all of one material gets the same cuts as with none.
- The same design, allowances and step always give the same cuts, whatever the waste, the stock and the order of either sheet's rows. Any other edit, even to a name, may change the cuts of other lines, so a line from an earlier list may only be kept by fixing its cut.
- Every impossible point is named in one run. Only fixed cuts can keep points that could each be met from being met together. Then the line where their paths part is named, and a conflict further toward the harness may only show once that one is mended.
- Lines are only checked against the least length, and fixed cuts against the step, once both sheets have been read. So any other mistake in them is reported first, and by itself, starting with the sheet of materials.
- A fixed cut that leaves under 10 mm once it's sewn is bad input. One run names all of those, all that are off the step and all the lines that are too short, and no impossible branch. A fixed line's `length` has the same least as any other's.
- Lines keep to their usual limits wherever all that hangs on the same line from the harness can be cut within them. Otherwise the top of each line is put as near to its ideal as it can be, so a fixed cut is made up for by the lines next to it. Those that this takes past their limit may be moved from there by a step plus their tightest tolerance, to share a length or lessen a deviation.
- Warnings are printed just before the list, so they're still given if it then can't be written.
- No cut is ever over 4 km, which is the most that a length, two allowances and a tolerance come to. A branch that could only be met by a longer cut, or by a line under 10 mm, is impossible.
- Every line that lacks a material is named in one run. Of the materials that aren't in their sheet, only the first in the design's file is.
- An impossible point's "closest cuts" are the best for that point alone, with its fixed cuts kept, whatever they would do to the others. If too long and too short tie, the longer is given.
- Rows and columns may come in any order. Headings may be in any case, and other columns (but for the near misses in README.md) and empty rows are ignored, as is a row that only has something in other columns. The first row that isn't empty has the headings, so there can be no title.
- In either sheet, a missing column is reported on the headings' line. It's only noticed at the first row, so a design with no rows is said to have no lines.
- Only one heading that's nearly right is named in a run, one for `material` before one for `fixed_cut`. It's reported ahead of a missing column or a bad number.
- A row with only a material is an empty row in a design, but a mistake in the sheet of materials. That sheet's rows are all checked, even those that no line uses.
- A row with only a `fixed_cut` is an empty row, whatever is in that cell.
- A design with two `material` columns, or two `fixed_cut` columns, is refused, unless no line has anything in either.
- With a sheet of materials, a design still needs its `sew_bottom` and `sew_top` headings. Only their cells may be empty.
- A line break is an LF or a CR, so a CR by itself in a quoted cell is refused too. A quote that's never closed gets the same message. Unicode's other line separators end no line of the file, and are ordinary characters.
- Each file has to be UTF-8. Cells may be separated by commas, tabs, bars or semicolons. With semicolons, numbers have a decimal comma.
- A repeated name, an unknown parent, a loop, a point with no tolerance and a tolerance on a line that carries others are all refused.
- The cutting list has the materials in order of name, by character code, each from its longest cut to its shortest. Points are listed branch by branch, and otherwise in the file's order.
