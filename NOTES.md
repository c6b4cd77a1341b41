# Notes

## Open questions for the owner
- **How far may one line move from its ideal length?** The spec only limits whole paths. With no other limit, a main line could gain a metre and the lines above it lose one. So a line may be rounded down or up, or moved further, but then by no more than the tightest tolerance of the points that it carries. That goes wrong in two ways for very short lines:
  - It can refuse a design that could be cut, against rule 2. Take a 4 mm link on a 4000 mm line, with allowances of 100 mm in all on each, a step of 10 and a tolerance of 5. It's called impossible, though 10 on 3990 would be just 4 short. This needs a line that's shorter than the step. Should the line below be allowed to move further then?
  - A line that's shorter than its tolerance can all but vanish to share a length. A 12 mm link with a tolerance of 15 came out at 0.1 mm. Is there a shortest line that you can sew?
- **Should a sheet that's valid, but probably not what you meant, be refused?** It isn't today, and each of these gets a list with no warning:
  - `4.203` between commas, tabs or bars, and `4,203` between semicolons, are about 4 mm and not 4203. A shortest line would catch that too.

## Rules that must always hold
1. Every attachment point ends up within its tolerance of where I designed it.
2. If that can't be done, I get no cutting list, and I'm told which branch is impossible. I'm never told so about a branch that could be cut.
3. The left and right lines of a mirrored pair are the same length, and carry the same lines.
4. Each sewing allowance is in the cut length exactly once, and never counts toward a finished length or a deviation.
5. Every length on the list is one that I can cut, and leaves some line once it's sewn.
6. Sharing lengths never breaks these rules, and never gives me more different lengths than I had before it.
7. The deviation that's printed is the one that I'll get from the printed cuts.
8. Every row that I wrote for a line is on the cutting list, or I get no list.

## Other rules
- It's the cut length, with both allowances in it, that falls on the step. The finished length is whatever that leaves.
- One row stands for a mirrored pair, so its two sides can't be given different tolerances. Left and right lines that are given as rows of their own aren't tied together.
- A single line may not hang on a mirrored pair. That also refuses a centre line that's joined to both of a pair.
- Names are compared exactly, with their case and any invisible characters, such as a no-break space. So two different names may look the same on the list. Only plain spaces and tabs around a cell are dropped.
- Lengths, allowances, tolerances and the step have at most three decimal places, and are at most 1,000,000 mm. Anything finer is refused, and not rounded.
- A point that's off by exactly its tolerance is within it.
- Fewer different cut lengths come first, then smaller deviations at the points, and then smaller changes to single lines. So a point's whole tolerance may be spent to save one length.
- The same design and step always give the same cuts, whatever the order of the rows. Any other edit, even to a name, may change the cuts of other lines, so lines from two lists mustn't be mixed.
- Every impossible point is named in one run. Where points could each be met but not together, the line where their paths part is named, and a conflict further toward the harness may only show once that one is mended.
- An impossible point's "closest cuts" are the best for that point alone, whatever they would do to the others. If too long and too short tie, the longer is given.
- Rows and columns may come in any order. Headings may be in any case, and other columns and empty rows are ignored, as is a row that only has something in other columns. The first row that isn't empty has the headings, so there can be no title.
- A line break is an LF or a CR, so a CR by itself in a quoted cell is refused too. A quote that's never closed gets the same message. Unicode's other line separators end no line of the file, and are ordinary characters.
- The file has to be UTF-8. Cells may be separated by commas, tabs, bars or semicolons. With semicolons, numbers have a decimal comma.
- A repeated name, an unknown parent, a loop, a point with no tolerance and a tolerance on a line that carries others are all refused.
- The cutting list runs from the longest cut to the shortest. Points are listed branch by branch, and otherwise in the file's order.
