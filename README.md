# linecut

Rounds the lines of a paraglider to lengths that can be cut, keeping every attachment point within its tolerance. It chooses the lengths together, so that errors don't add up along a path, and then looks for lines that can share a length. It prints a cutting list for a prototype, each point's deviation, and how much of each material is needed. It knows nothing of stretch, shrinkage or strength.

## Running it

    stet release -o out/linecut
    out/linecut examples/small.csv --step 5

A design is CSV, in millimetres, with a row for each line of half the wing. This is examples/small.csv, and examples/wing.csv is a made-up wing of full size.

    name,parent,length,sew_bottom,sew_top,tolerance,mirrored
    A,,4203.4,120,100,,yes
    a1,A,1512.7,60,50,5,yes
    a2,A,1506.2,60,50,5,yes
    B,,4198.1,120,100,,yes
    b1,B,1511.4,60,50,5,yes
    b2,B,1431.9,60,50,3,yes

| Column | What it holds |
|-|-|
| name | The line's name. An attachment point is named after the line that ends there. |
| parent | The line that it's joined to on the harness side. Leave it empty for a line that starts at the harness. |
| length | The ideal finished length. |
| sew_bottom, sew_top | The sewing allowance at each end. |
| tolerance | For a line that ends at the wing, how much too long or short its whole path may be. Leave it empty for the others. |
| mirrored | `yes` if the row stands for a left and a right line, or `no` for a single line. A line whose parent is mirrored has to be mirrored too. |
| material | Optional: what the line is cut from. See [Materials](#materials). |
| fixed_cut | Optional: a cut that you've already decided. See [Fixed cuts](#fixed-cuts). |

Other columns are ignored, unless a heading looks like a slip for one of the last two. A heading's letters a to z are taken, in any case, and all else is dropped, invisible characters too. The design is bad input if they begin with `fixedcut` and it has no `fixed_cut` column, or with `material` and it has no `material` column, whatever is in the cells:

    linecut: the heading "Fixed cut" has to be spelled fixed_cut, with nothing else in it, on line 1

No other slip is caught. `fixd_cut`, `Fixed` and `Line material` are ignored with no warning, and so is `Fixed cut` beside a `fixed_cut` column, even an empty one.

A row is one line of the file. A sheet is refused if any cell holds a line break, even in a heading or a column of notes, since a stray quote could otherwise swallow rows. The message gives the line where the first such cell begins.

Each cut, with its allowances, is a multiple of `--step`. A line is rounded down or up, or moved by at most the tightest tolerance of the points that it carries. That's its usual limit, and only fixed cuts can take it further. No line ever finishes shorter than 10 mm, not counting its allowances.

    PROTOTYPE CUTTING LIST (mm, in steps of 5)
    12 pieces in 4 different lengths (5 before sharing)

     Cut  Pieces  Line  Sides  Sew bottom  Sew top  Finished   Ideal
    4420       4  A     both          120      100      4200  4203.4
                  B     both          120      100      4200  4198.1
    1625       2  a1    both           60       50      1515  1512.7
    1620       4  a2    both           60       50      1510  1506.2
                  b1    both           60       50      1510  1511.4
    1540       2  b2    both           60       50      1430  1431.9

    ATTACHMENT POINTS (mm from the harness)

    Point   Ideal  Finished  Deviation  Tolerance
    a1     5716.1      5715       -1.1          5
    a2     5709.6      5710       +0.4          5
    b1     5709.5      5710       +0.5          5
    b2       5630      5630          0          3

If a tolerance can't be met, there's no list, and the branch is named:

    $ out/linecut examples/small.csv --step 20
    linecut: impossible branch A > a1: the closest cuts are off by -6.1 mm, and the tolerance is 5 mm
    linecut: there's no cutting list; try a finer step or a wider tolerance

So that it can be rounded either way, a line's ideal length has to be at least 10 mm plus one step, without its allowances. A design with shorter lines is bad input, and each of them is named:

    linecut: link1 is too short: it's 4 mm, and the least that a step of 10 mm allows is 20 mm

A single line that's the parent of a mirrored one may be a true centre line, so it gets its list. But a stray `no` would leave one side without it, so each gets a warning on standard error:

    linecut: warning: A is a single line, but carries mirrored lines

It exits with 0 for a list, 1 for an impossible design, 2 for bad input, and 3 if the list couldn't be written, or 141 if that's because a pipe was closed. Warnings come only with a list, and change neither it nor the exit code. A whole wing takes up to a few seconds, and a million lines about ten.

## Materials

If any line has a `material`, they all need one. Materials are compared exactly, like names. A batch is the lines of one material and one cut length, so only those share a length, and the counts of lengths under the title count batches. A last table adds up each material.

`--materials FILE` gives a second sheet, which is read by the same rules as the design, and may have its own separator. This is examples/spools.csv:

    material,sew_bottom,sew_top,waste,stock
    PPSL 200,120,100,20,250
    PPSL 120,60,50,15,8
    PPSL 70,60,50,15,40.5

| Column | What it holds |
|-|-|
| material | The material's name. |
| sew_bottom, sew_top | Its usual allowances, in mm. Each is used where the design leaves that end's cell empty. One that's written in the design, even 0, is used in its place. |
| waste | The mm that are lost with every piece. It counts toward `Needed`, and is never in a cut. |
| stock | The metres that you have. |

Every cell has to be filled, and numbers run from 0 to 1,000,000. examples/mixed.csv takes all but one of its allowances from that sheet:

    name,parent,length,sew_bottom,sew_top,tolerance,mirrored,material
    A,,4203.4,,,,yes,PPSL 200
    a1,A,1512.7,,,5,yes,PPSL 120
    a2,A,1506.2,,,5,yes,PPSL 120
    B,,4198.1,,,,yes,PPSL 200
    b1,B,1511.4,,,5,yes,PPSL 70
    b2,B,1431.9,,70,3,yes,PPSL 120

Together they give this list:

    $ out/linecut examples/mixed.csv --step 5 --materials examples/spools.csv
    PROTOTYPE CUTTING LIST (mm, in steps of 5)
    12 pieces in 5 different lengths (6 before sharing)

    Material   Cut  Pieces  Line  Sides  Sew bottom  Sew top  Finished   Ideal
    PPSL 120  1625       2  a1    both           60       50      1515  1512.7
    PPSL 120  1620       2  a2    both           60       50      1510  1506.2
    PPSL 120  1560       2  b2    both           60       70      1430  1431.9
    PPSL 200  4420       4  A     both          120      100      4200  4203.4
                            B     both          120      100      4200  4198.1
    PPSL 70   1620       2  b1    both           60       50      1510  1511.4

    ATTACHMENT POINTS (mm from the harness)

    Point   Ideal  Finished  Deviation  Tolerance
    a1     5716.1      5715       -1.1          5
    a2     5709.6      5710       +0.4          5
    b1     5709.5      5710       +0.5          5
    b2       5630      5630          0          3

    MATERIALS (metres)

    Material  Pieces  Lengths  Needed  Stock  To order
    PPSL 120       6        3     9.7      8       1.7
    PPSL 200       4        1   17.76    250         0
    PPSL 70        2        1    3.27   40.5         0

`Needed` is the cuts and the waste of all of a material's pieces, and only that total is rounded, up to a whole millimetre. If you're short, you still get the list, and it exits with 0. Without the sheet, there's no waste, `Stock` or `To order`, and an empty allowance is refused.

It's bad input if a line's material isn't in the sheet, if a material has two rows there, or if the sheet is given for a design with no materials.

## Fixed cuts

A number under `fixed_cut` is that line's cut in mm, with both allowances in it, just as `Cut` shows it on an earlier list. The line gets exactly that cut, and the free lines, whose cells are empty, are chosen around it. It's printed and counted like any other line, so `Needed` and `To order` include fixed lines, even those that are already made.

If a line is already made, and its material's allowances have since changed, write the ones that it was sewn with in its own row. Otherwise its finished length is worked out from the new ones.

Sharing never moves a fixed line, and joining one counts as no saving. It seeks the fewest batches that hold a free line, then smaller deviations, and then smaller changes to lines. A free line that lands on a fixed line's cut and material is still printed in its batch. Both counts of lengths under the title count every batch, and sharing never raises that count.

examples/retrim.csv makes a2 of the first design 15 mm longer, and keeps the lines that are already made:

    name,parent,length,sew_bottom,sew_top,tolerance,mirrored,fixed_cut
    A,,4203.4,120,100,,yes,4420
    a1,A,1512.7,60,50,5,yes,1625
    a2,A,1521.2,60,50,5,yes,
    B,,4198.1,120,100,,yes,4420
    b1,B,1511.4,60,50,5,yes,1620
    b2,B,1431.9,60,50,3,yes,1540

Only a2 gets a new cut:

    $ out/linecut examples/retrim.csv --step 5
    PROTOTYPE CUTTING LIST (mm, in steps of 5)
    12 pieces in 5 different lengths (5 before sharing)

     Cut  Pieces  Line  Sides  Sew bottom  Sew top  Finished   Ideal
    4420       4  A     both          120      100      4200  4203.4
                  B     both          120      100      4200  4198.1
    1635       2  a2    both           60       50      1525  1521.2
    1625       2  a1    both           60       50      1515  1512.7
    1620       2  b1    both           60       50      1510  1511.4
    1540       2  b2    both           60       50      1430  1431.9

    ATTACHMENT POINTS (mm from the harness)

    Point   Ideal  Finished  Deviation  Tolerance
    a1     5716.1      5715       -1.1          5
    a2     5724.6      5725       +0.4          5
    b1     5709.5      5710       +0.5          5
    b2       5630      5630          0          3

Every point still has to be within its tolerance. If the usual limits don't allow that, other lines on the same main (a line that starts at the harness) are moved as far as it takes. So a main that's fixed 30 mm too long makes the lines on it about 30 mm short. A mistyped fixed cut is made up for in the same way. So each free line that ends up past its usual limit gets a warning on standard error, with its `Finished` less its `Ideal`:

    linecut: warning: a1 finishes +227.3 mm from its ideal, to make up for a fixed cut

If no cuts of the other lines would do, there's no list, and it exits with 1:

    linecut: impossible branch A > a1: the closest cuts are off by +15 mm, and the tolerance is 5 mm (fixed: A, a1)
    linecut: impossible branch B: the fixed cuts keep its points from all being met at once

It's bad input if a fixed cut isn't a multiple of the step, or leaves under 10 mm once it's sewn. Each such line is named.

## What's proved

These hold for every design, in every run that finishes.

**Reading** (`parse` in src/sheet.stet and src/spools.stet). The proof starts once the columns have been found, and the cells read as names and numbers. Nothing below holds for what's in a column that's ignored, such as one headed `fixd_cut`.

- In whatever order the rows come, each becomes exactly one line, with its own material, numbers and any fixed cut, on the parent that it names.
- Each allowance is the one in the line's row, or if that cell is empty, its material's for the same end.
- In a design that's accepted, no name is repeated, every line that ends at the wing has a tolerance and no other does, and whatever hangs on a mirrored pair is mirrored too.
- Either all of its lines have a material or none has. With a sheet of materials, they all have one that's in the sheet, and no material has two rows there.

**Cuts** (`Plan.new` in src/plan.stet).

- Every attachment point is within its tolerance, including after lengths have been shared.
- Each cut is a multiple of the step, and is the finished length plus each allowance once, so it has no waste in it. A path adds up finished lengths alone.
- A line with a fixed cut gets exactly that cut.
- Each finished length is at least 10 mm, before and after sharing.
- A line with no fixed cut keeps to its usual limit: it's only rounded, or moved by at most the tightest tolerance of its points.
- That limit is lifted only where fixed cuts leave no other way to meet all the points on a main. It's then lifted for that main and every line on it. How far they move is only tested.
- Sharing never leaves more batches than it started with, counting those of fixed lines.

A mirrored pair is stored as one line with one cut, so its sides can't differ. That doesn't cover a left and a right line that have a row each.

**Refusals** (`Plan.new`, and `closest_deviations` in src/rounding.stet).

- A line is bad if its `length` is under 10 mm plus one step, or its fixed cut is off the step or leaves under 10 mm. A design with bad lines is refused. All of them are picked out, and no others, and no branch is called impossible.
- With no fixed cuts, a design is impossible only if it has a point that no cuts on the step could meet, however far its lines were moved. Each such point is picked out once, and nothing else is.
- With fixed cuts, a design is impossible only if no cuts of the other lines could meet every point, among all that leave 10 mm and are at most 4 km long. The smallest impossible branches are picked out, and a larger one only if it would still be impossible without them.
- Any other design gets its cuts. Where lines have to make up for fixed cuts, that's checked on every run, and not proved.
- The figure for an impossible point's closest cuts is beyond its tolerance, and is one that some cuts give. None come closer within the usual limits, or if there are fixed cuts, within those of 10 mm and 4 km.

**Totals** (`usages` and `Usage.to_order` in src/usage.stet).

- Each material that's used has exactly one total, and they come in order of name.
- The metres needed are enough for the cuts and the waste of all of its pieces, with less than a millimetre over.
- What's to order is just what the stock falls short by, or 0.

**Warnings** (src/slips.stet, and `main` in src/main.stet). Their words and figures, and writing them out, are only tested.

- The free lines that end up past their usual limits are each picked out once, and no others. So are the single lines that are parents of mirrored ones.
- No list is printed until each line that's past its usual limit, and isn't fixed, has had its warning passed on to be written.
- A design with a bad line or an impossible branch gets no warning.

**Output** (`main` in src/main.stet, and `batches` in src/report.stet). The proof stops before the tables and messages are filled in, so it doesn't say that each figure, such as a cut or a material's stock, is put in the right row.

- A design with a bad line exits with 2, an impossible one exits with 1, and neither prints a list. A list is made from the cuts above, for the design that was read and the step that was asked for.
- Each line is in exactly one batch, whose lines all have the same material and the same cut. Materials come in order of name. The batches of each run from the longest to the shortest, and no two of them have the same length.

## What's only tested

- Reading the files, and turning their text into rows of names and numbers, so also that no row is lost on the way. src/sheet.tests does that with each separator, among other columns and empty rows, and with stray quotes and line breaks in any cell. The sheet of materials is split by the same code, and src/spools.tests has its own cases.
- That a heading which is nearly `material` or `fixed_cut` is refused.
- That a sheet which makes sense is accepted, and the order of the points. src/sheet.tests compares the reader with a plain model, on shuffled designs with and without a slip.
- Writing out the tables, the counts of pieces and of each material's lengths, and the messages, so also that a printed deviation or total is the one that the printed cuts give. test/printed_list.py rebuilds small and full-size wings from the printed cuts, and checks each printed length, count, deviation and total, and each message about an impossible point or a line that's too short. It also checks that each fixed cut is the one that's printed, that each list has just the warnings that it should, and that one which can't be written changes nothing. The messages about fixed cuts have examples in src/main.tests.
- That the order of the rows changes no cut, and no line that a refusal names.
- That waste, stock and the order of the sheet of materials change no cut, that an unused material isn't listed, and that a design of one material gets the same cuts as with none.
- That a design with no fixed cuts gets the answer that it did before there were any, apart from a refused heading or a warning about a single line. The earlier cases are still tests, and an empty column changes nothing.
- Which lines make up for a fixed cut, and that they go no further than NOTES.md says.
- That with no fixed cuts, the cuts which sharing starts with put the top of each line on its nearest step.
- That sharing saves batches that hold a free line, and gives back tolerance that it didn't need. It's a search, and may miss the very fewest batches, or the smallest deviations even in a design of a few lines. With thousands of lines it runs out of trials, and does both jobs only in part.
- That with no fixed cuts, half a step of tolerance is always enough.
- That the program finishes, and doesn't crash.

## What's checked as it runs

Overflow, indexes, that no line under 10 mm and no fixed cut off the step reaches the rounding, that the lines which make up for fixed cuts were given enough room, that each material that's looked up is in its sheet, and that the reader has put each parent before the lines on it, which rules out a loop. If one of these checks failed, the program would stop with no list.
