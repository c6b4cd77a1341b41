# linecut

Rounds the lines of a paraglider to lengths that can be cut, keeping every attachment point within its tolerance. It chooses the lengths together, so that errors don't add up along a path, and then looks for lines that can share a length. It prints a cutting list for a prototype, and each point's deviation. It knows nothing of stretch, shrinkage or strength.

## Running it

    stet release -o out/linecut
    out/linecut examples/small.csv --step 5

A design is CSV, in millimetres, with a row for each line of half the wing. This is examples/small.csv, and examples/wing.csv is a made-up wing of full size.

    name,parent,length,sew_bottom,sew_top,tolerance,mirrored
    A,,4203.4,120,100,,yes
    a1,A,1512.7,60,50,5,yes
    a2,A,1506.2,60,50,5,yes
    B,,4198.1,120,100,,yes
    b1,B,1511.4,60,50,5,yes
    b2,B,1431.9,60,50,3,yes

| Column | What it holds |
|-|-|
| name | The line's name. An attachment point is named after the line that ends there. |
| parent | The line that it's joined to on the harness side. Leave it empty for a line that starts at the harness. |
| length | The ideal finished length. |
| sew_bottom, sew_top | The sewing allowance at each end. |
| tolerance | For a line that ends at the wing, how much too long or short its whole path may be. Leave it empty for the others. |
| mirrored | `yes` if the row stands for a left and a right line, or `no` for a single line. A line whose parent is mirrored has to be mirrored too. |

A row is one line of the file. A sheet is refused if any cell holds a line break, even in a heading or a column of notes, since a stray quote could otherwise swallow rows. The message gives the line where the first such cell begins.

Each cut, with its allowances, is a multiple of `--step`. A line is rounded down or up, or moved by at most the tightest tolerance of the points that it carries. No line ever finishes shorter than 10 mm, not counting its allowances.

    PROTOTYPE CUTTING LIST (mm, in steps of 5)
    12 pieces in 4 different lengths (5 before sharing)

     Cut  Pieces  Line  Sides  Sew bottom  Sew top  Finished   Ideal
    4420       4  A     both          120      100      4200  4203.4
                  B     both          120      100      4200  4198.1
    1625       2  a1    both           60       50      1515  1512.7
    1620       4  a2    both           60       50      1510  1506.2
                  b1    both           60       50      1510  1511.4
    1540       2  b2    both           60       50      1430  1431.9

    ATTACHMENT POINTS (mm from the harness)

    Point   Ideal  Finished  Deviation  Tolerance
    a1     5716.1      5715       -1.1          5
    a2     5709.6      5710       +0.4          5
    b1     5709.5      5710       +0.5          5
    b2       5630      5630          0          3

If a tolerance can't be met, there's no list, and the branch is named:

    $ out/linecut examples/small.csv --step 20
    linecut: impossible branch A > a1: the closest cuts are off by -6.1 mm, and the tolerance is 5 mm
    linecut: there's no cutting list; try a finer step or a wider tolerance

So that it can be rounded either way, a line's ideal length has to be at least 10 mm plus one step, without its allowances. A design with shorter lines is bad input, and each of them is named:

    linecut: link1 is too short: it's 4 mm, and the least that a step of 10 mm allows is 20 mm

It exits with 0 for a list, 1 for an impossible design, 2 for bad input, and 3 if the list couldn't be written, or 141 if that's because a pipe was closed. A whole wing takes up to a few seconds, and a million lines about ten.

## What's proved

These hold for every design, in every run that finishes.

**Reading** (`parse` in src/sheet.stet). The proof starts once the text has been split into rows and its cells read as names and numbers.

- In whatever order the rows come, each becomes exactly one line, with its own numbers, on the parent that it names.
- In a design that's accepted, no name is repeated, just the lines that carry no other have a tolerance, and whatever hangs on a mirrored pair is mirrored too.

**Cuts** (`Plan.new` in src/plan.stet).

- Every attachment point is within its tolerance, including after lengths have been shared.
- Each cut is a multiple of the step, and is the finished length plus each allowance once. A path adds up finished lengths alone.
- Each finished length is at least 10 mm, before and after sharing. On the list, it's no further from its ideal than is described above.
- Sharing never leaves more different lengths than it started with.

A mirrored pair is stored as one line with one cut, so its sides can't differ. That doesn't cover a left and a right line that have a row each.

**Refusals** (`Plan.new`, and `best_deviations` in src/rounding.stet).

- A design is refused for short lines just if it has a line under 10 mm plus one step. All such lines are picked out, and no others, and no branch is blamed.
- Any other design is refused just if it has a point that no cuts on the step could meet, however far its lines were moved. Each such point is blamed once, and nothing else is.
- The figure for a point's closest cuts is one that some cuts give, and no cuts within the limits on each line come closer. For a blamed point, it's beyond the tolerance.

**Output** (`main` in src/main.stet, and `batches` in src/report.stet). The proof stops where lengths and names are written into tables and messages.

- A design with a short line exits with 2, an impossible one exits with 1, and neither prints a list. A list is made from the cuts above, for the design that was read and the step that was asked for.
- Each line is in exactly one batch, whose lines all have the same cut. The batches run from the longest to the shortest, and no two have the same length.

## What's only tested

- Reading the file, and turning its text into rows of names and numbers, so also that no row is lost on the way. src/sheet.tests does that with each separator, among other columns and empty rows, and with stray quotes and line breaks in any cell.
- That a sheet which makes sense is accepted, and the order of the points. src/sheet.tests compares the reader with a plain model, on shuffled designs with and without a slip.
- Writing out the tables, the piece counts and the messages, so also that a printed deviation is the one that the printed cuts give. test/printed_list.py rebuilds small and full-size wings from the printed cuts, and checks each printed length, count and deviation, and each message about an impossible point or a line that's too short.
- That the order of the rows changes no cut, and no line that's blamed.
- That the cuts which sharing starts with put the top of each line on its nearest step.
- That sharing saves lengths, and gives back tolerance that it didn't need. It's a search, and may miss the very fewest lengths. With thousands of lines it runs out of trials, and does both jobs only in part.
- That half a step of tolerance is always enough.
- That the program finishes, and doesn't crash.

## What's checked as it runs

Overflow, indexes, that no line under 10 mm reaches the rounding, and that the reader has put each parent before the lines on it, which rules out a loop. If one of these checks failed, the program would stop with no list.
