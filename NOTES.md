# Notes

## Open questions for the owner
- **Should a length of 0 or less be named along with the lines that are too short?** I took it that it's no length at all. So it's refused as a bad cell, with its line of the file, and the short lines are only named once it's mended.

## Rules that must always hold
1. Every attachment point ends up within its tolerance of where I designed it.
2. If that can't be done, I get no cutting list, and I'm told which branch is impossible. I'm told that a branch is impossible only if no cuts on the step could meet it, however far its lines were moved.
3. The left and right lines of a mirrored pair are the same length, and carry the same lines.
4. Each sewing allowance is in the cut length exactly once, and never counts toward a finished length or a deviation.
5. Every length on the list is one that I can cut, and no line on it finishes shorter than 10 mm.
6. Sharing lengths never breaks these rules, and never gives me more different lengths than I had before it.
7. The deviation that's printed is the one that I'll get from the printed cuts.
8. Every row that I wrote for a line is on the cutting list, or I get no list.

## Other rules
- It's the cut length, with both allowances in it, that falls on the step. The finished length is whatever that leaves.
- One row stands for a mirrored pair, so its two sides can't be given different tolerances. Left and right lines that are given as rows of their own aren't tied together.
- A single line may not hang on a mirrored pair. That also refuses a centre line that's joined to both of a pair.
- Names are compared exactly, with their case and any invisible characters, such as a no-break space. So two different names may look the same on the list. Only plain spaces and tabs around a cell are dropped.
- Lengths, allowances, tolerances and the step have at most three decimal places, and are at most 1,000,000 mm. Anything finer is refused, and not rounded.
- A point that's off by exactly its tolerance is within it.
- Fewer different cut lengths come first, then smaller deviations at the points, and then smaller changes to single lines. So a point's whole tolerance may be spent to save one length.
- The same design and step always give the same cuts, whatever the order of the rows. Any other edit, even to a name, may change the cuts of other lines, so lines from two lists mustn't be mixed.
- Every impossible point is named in one run. Points that could each be met can always be met together, so a line that carries others is never blamed.
- Lines are only checked against the least length once the whole sheet has been read. So any other mistake in it is reported first, and by itself.
- An impossible point's "closest cuts" are the best for that point alone, whatever they would do to the others. If too long and too short tie, the longer is given.
- Rows and columns may come in any order. Headings may be in any case, and other columns and empty rows are ignored, as is a row that only has something in other columns. The first row that isn't empty has the headings, so there can be no title.
- A line break is an LF or a CR, so a CR by itself in a quoted cell is refused too. A quote that's never closed gets the same message. Unicode's other line separators end no line of the file, and are ordinary characters.
- The file has to be UTF-8. Cells may be separated by commas, tabs, bars or semicolons. With semicolons, numbers have a decimal comma.
- A repeated name, an unknown parent, a loop, a point with no tolerance and a tolerance on a line that carries others are all refused.
- The cutting list runs from the longest cut to the shortest. Points are listed branch by branch, and otherwise in the file's order.
