# linecut

linecut is a command for someone who is making the lines of a prototype paraglider. Those lines branch like a tree, from the harness to many attachment points on the wing. If each were rounded by itself to a length that can be cut, the errors would add up along each path.

You give linecut the ideal lengths, the sewing allowances, the error that's allowed at each point, and a cutting step. It chooses the cuts together, so that every point stays within its tolerance, and then looks for lines that can share a length. It prints a cutting list and each point's deviation, or else names the branch that's impossible. It knows nothing of stretch, shrinkage or strength.

## Your first cutting list

Build the program from the top of this project:

    stet release -o out/linecut

A design is a CSV file, in millimetres, with a row for each line of half the wing. In examples/small.csv, the lines A and B start at the harness, and each carries two lines that end at the wing:

    name,parent,length,sew_bottom,sew_top,tolerance,mirrored
    A,,4203.4,120,100,,yes
    a1,A,1512.7,60,50,5,yes
    a2,A,1506.2,60,50,5,yes
    B,,4198.1,120,100,,yes
    b1,B,1511.4,60,50,5,yes
    b2,B,1431.9,60,50,3,yes

This command cuts it in steps of 5 mm:

    $ out/linecut examples/small.csv --step 5
    PROTOTYPE CUTTING LIST (mm, in steps of 5)
    12 pieces in 4 different lengths (5 before sharing)

     Cut  Pieces  Line  Sides  Sew bottom  Sew top  Finished   Ideal
    4420       4  A     both          120      100      4200  4203.4
                  B     both          120      100      4200  4198.1
    1625       2  a1    both           60       50      1515  1512.7
    1620       4  a2    both           60       50      1510  1506.2
                  b1    both           60       50      1510  1511.4
    1540       2  b2    both           60       50      1430  1431.9

    ATTACHMENT POINTS (mm from the harness)

    Point   Ideal  Finished  Deviation  Tolerance
    a1     5716.1      5715       -1.1          5
    a2     5709.6      5710       +0.4          5
    b1     5709.5      5710       +0.5          5
    b2       5630      5630          0          3

The first table says what to cut. Its first row asks for four pieces of 4420 mm, which are the left and right of both A and B. Each is 4200 mm long once its ends are sewn. The second table says where each attachment point ends up, so a1 is 1.1 mm nearer to the harness than it was designed to be.

For a made-up wing of full size, try examples/wing.csv. To read a design from standard input, write `-` in place of its name. A whole wing takes up to a few seconds, and a million lines take about ten.

## Writing a design

The first row of a design has these headings.

| Column | What it holds |
|-|-|
| name | The line's name. An attachment point is named after the line that ends there. |
| parent | The line that it's joined to on the harness side. Leave it empty for a line that starts at the harness. |
| length | The ideal finished length. |
| sew_bottom, sew_top | The sewing allowance at each end. |
| tolerance | For a line that ends at the wing, how much too long or short its whole path may be. Leave it empty for the others. |
| mirrored | `yes` if the row stands for a left and a right line, or `no` for a single line. A line whose parent is mirrored has to be mirrored too. |
| material | This is optional, and names what the line is cut from. See [Materials](#materials). |
| fixed_cut | This is optional, and gives a cut that you've already decided. See [Fixed cuts](#fixed-cuts). |

Both sides of a pair get their row's length and tolerance. If you give a left and a right line a row each instead, nothing ties them together. Other columns are ignored, apart from [mistyped headings](#mistyped-headings-and-stray-quotes).

## How the cuts are chosen

Each cut, with its allowances, is a multiple of `--step`. A line is rounded down or up, or moved by at most the tightest tolerance of the points that it carries. That's its *usual limit*, and only fixed cuts can take it further. No line ever finishes shorter than 10 mm, not counting its allowances.

The lines that are cut to one length are a *batch*. *Sharing* is the search for cuts with fewer batches, and the line under the list's title says how many there were before it.

## Refusals, warnings and exit codes

If a tolerance can't be met, there's no list, and the branch is named:

    $ out/linecut examples/small.csv --step 20
    linecut: impossible branch A > a1: the closest cuts are off by -6.1 mm, and the tolerance is 5 mm
    linecut: there's no cutting list; try a finer step or a wider tolerance

So that it can be rounded either way, a line's ideal length has to be at least 10 mm plus one step, without its allowances. A design with shorter lines is bad input, and each of them is named:

    linecut: link1 is too short: it's 4 mm, and the least that a step of 10 mm allows is 20 mm

A single line that's the parent of a mirrored one may be a true centre line, so it gets its list. But a stray `no` would leave one side without it, so each gets a warning on standard error:

    linecut: warning: A is a single line, but carries mirrored lines

The program exits with 0 for a list, 1 for an impossible design, 2 for bad input, and 3 if the list couldn't be written, or 141 if that's because a pipe was closed. Warnings come only with a list, and change neither it nor the exit code.

## Materials

If any line has a `material`, they all need one. Materials are compared exactly, like names. A batch is the lines of one material and one cut length, so only those share a length, and the counts of lengths under the title count batches. A last table adds up each material.

`--materials FILE` gives a second sheet, which is read by the same rules as the design, and may have its own separator. This is examples/spools.csv:

    material,sew_bottom,sew_top,waste,stock
    PPSL 200,120,100,20,250
    PPSL 120,60,50,15,8
    PPSL 70,60,50,15,40.5

| Column | What it holds |
|-|-|
| material | The material's name. |
| sew_bottom, sew_top | Its usual allowances, in mm. Each is used where the design leaves that end's cell empty. One that's written in the design, even 0, is used in its place. |
| waste | The mm that are lost with every piece. It counts toward `Needed`, and is never in a cut. |
| stock | The metres that you have. |

Every cell has to be filled, and numbers run from 0 to 1,000,000. examples/mixed.csv takes all but one of its allowances from that sheet:

    name,parent,length,sew_bottom,sew_top,tolerance,mirrored,material
    A,,4203.4,,,,yes,PPSL 200
    a1,A,1512.7,,,5,yes,PPSL 120
    a2,A,1506.2,,,5,yes,PPSL 120
    B,,4198.1,,,,yes,PPSL 200
    b1,B,1511.4,,,5,yes,PPSL 70
    b2,B,1431.9,,70,3,yes,PPSL 120

Together they give this list:

    $ out/linecut examples/mixed.csv --step 5 --materials examples/spools.csv
    PROTOTYPE CUTTING LIST (mm, in steps of 5)
    12 pieces in 5 different lengths (6 before sharing)

    Material   Cut  Pieces  Line  Sides  Sew bottom  Sew top  Finished   Ideal
    PPSL 120  1625       2  a1    both           60       50      1515  1512.7
    PPSL 120  1620       2  a2    both           60       50      1510  1506.2
    PPSL 120  1560       2  b2    both           60       70      1430  1431.9
    PPSL 200  4420       4  A     both          120      100      4200  4203.4
                            B     both          120      100      4200  4198.1
    PPSL 70   1620       2  b1    both           60       50      1510  1511.4

    ATTACHMENT POINTS (mm from the harness)

    Point   Ideal  Finished  Deviation  Tolerance
    a1     5716.1      5715       -1.1          5
    a2     5709.6      5710       +0.4          5
    b1     5709.5      5710       +0.5          5
    b2       5630      5630          0          3

    MATERIALS (metres)

    Material  Pieces  Lengths  Needed  Stock  To order
    PPSL 120       6        3     9.7      8       1.7
    PPSL 200       4        1   17.76    250         0
    PPSL 70        2        1    3.27   40.5         0

`Needed` is the cuts and the waste of all of a material's pieces, and only that total is rounded, up to a whole millimetre. If you're short, you still get the list, and it exits with 0. Without the sheet, there's no waste, `Stock` or `To order`, and an empty allowance is refused.

It's bad input if a line's material isn't in the sheet, if a material has two rows there, or if the sheet is given for a design with no materials.

## Fixed cuts

A number under `fixed_cut` is that line's cut in mm, with both allowances in it, just as `Cut` shows it on an earlier list. The line gets exactly that cut, and the free lines, whose cells are empty, are chosen around it. It's printed and counted like any other line, so `Needed` and `To order` include fixed lines, even those that are already made.

If a line is already made, and its material's allowances have since changed, write the ones that it was sewn with in its own row. Otherwise its finished length is worked out from the new ones.

Sharing never moves a fixed line, and joining one counts as no saving. It seeks the fewest batches that hold a free line, then smaller deviations, and then smaller changes to lines. A free line that lands on a fixed line's cut and material is still printed in its batch. Both counts of lengths under the title count every batch, and sharing never raises that count.

examples/retrim.csv makes a2 of the first design 15 mm longer, and keeps the lines that are already made:

    name,parent,length,sew_bottom,sew_top,tolerance,mirrored,fixed_cut
    A,,4203.4,120,100,,yes,4420
    a1,A,1512.7,60,50,5,yes,1625
    a2,A,1521.2,60,50,5,yes,
    B,,4198.1,120,100,,yes,4420
    b1,B,1511.4,60,50,5,yes,1620
    b2,B,1431.9,60,50,3,yes,1540

Only a2 gets a new cut:

    $ out/linecut examples/retrim.csv --step 5
    PROTOTYPE CUTTING LIST (mm, in steps of 5)
    12 pieces in 5 different lengths (5 before sharing)

     Cut  Pieces  Line  Sides  Sew bottom  Sew top  Finished   Ideal
    4420       4  A     both          120      100      4200  4203.4
                  B     both          120      100      4200  4198.1
    1635       2  a2    both           60       50      1525  1521.2
    1625       2  a1    both           60       50      1515  1512.7
    1620       2  b1    both           60       50      1510  1511.4
    1540       2  b2    both           60       50      1430  1431.9

    ATTACHMENT POINTS (mm from the harness)

    Point   Ideal  Finished  Deviation  Tolerance
    a1     5716.1      5715       -1.1          5
    a2     5724.6      5725       +0.4          5
    b1     5709.5      5710       +0.5          5
    b2       5630      5630          0          3

Every point still has to be within its tolerance. If the usual limits don't allow that, other lines on the same main (a line that starts at the harness) are moved as far as it takes. So a main that's fixed 30 mm too long makes the lines on it about 30 mm short. A mistyped fixed cut is made up for in the same way. So each free line that ends up past its usual limit gets a warning on standard error, with its `Finished` less its `Ideal`:

    linecut: warning: a1 finishes +227.3 mm from its ideal, to make up for a fixed cut

If no cuts of the other lines would do, there's no list, and it exits with 1:

    linecut: impossible branch A > a1: the closest cuts are off by +15 mm, and the tolerance is 5 mm (fixed: A, a1)
    linecut: impossible branch B: the fixed cuts keep its points from all being met at once

It's bad input if a fixed cut isn't a multiple of the step, or leaves under 10 mm once it's sewn. Each such line is named.

## Mistyped headings and stray quotes

Other columns are ignored, unless a heading looks like a slip for `material` or `fixed_cut`. A heading's letters a to z are taken, in any case, and all else is dropped, invisible characters too. The design is bad input if they begin with `fixedcut` and it has no `fixed_cut` column, or with `material` and it has no `material` column, whatever is in the cells:

    linecut: the heading "Fixed cut" has to be spelled fixed_cut, with nothing else in it, on line 1

No other slip is caught. `fixd_cut`, `Fixed` and `Line material` are ignored with no warning, and so is `Fixed cut` beside a `fixed_cut` column, even an empty one.

A row is one line of the file. A sheet is refused if any cell holds a line break, even in a heading or a column of notes, since a stray quote could otherwise swallow rows. The message gives the line where the first such cell begins.

NOTES.md has the finer rules, such as the separators that a sheet may use.

## What's proved

`stet prove --thorough` proves that the following hold for every design, in every run that finishes.

**Reading.** These are the claims of `parse`, in src/sheet.stet and src/spools.stet. The proof starts once the columns have been found, and the cells read as names and numbers. Nothing below holds for what's in a column that's ignored, such as one headed `fixd_cut`.

- In whatever order the rows come, each becomes exactly one line, with its own material, numbers and any fixed cut, on the parent that it names.
- Each allowance is the one in the line's row, or if that cell is empty, its material's for the same end.
- In a design that's accepted, no name is repeated, every line that ends at the wing has a tolerance and no other does, and whatever hangs on a mirrored pair is mirrored too.
- Either all of its lines have a material or none has. With a sheet of materials, they all have one that's in the sheet, and no material has two rows there.

**Cuts.** These are claims of `Plan.new`, in src/plan.stet.

- Every attachment point is within its tolerance, including after lengths have been shared.
- Each cut is a multiple of the step, and is the finished length plus each allowance once, so it has no waste in it. A path adds up finished lengths alone.
- A line with a fixed cut gets exactly that cut.
- Each finished length is at least 10 mm, before and after sharing.
- A line with no fixed cut keeps to its usual limit: it's only rounded, or moved by at most the tightest tolerance of its points.
- That limit is lifted only where fixed cuts leave no other way to meet all the points on a main. It's then lifted for that main and every line on it. How far they move is only tested.
- Sharing never leaves more batches than it started with, counting those of fixed lines.

A mirrored pair is stored as one line with one cut, so its sides can't differ. That doesn't cover a left and a right line that have a row each.

**Refusals.** These are claims of `Plan.new`, and of `closest_deviations` in src/rounding.stet.

- A line is bad if its `length` is under 10 mm plus one step, or its fixed cut is off the step or leaves under 10 mm. A design with bad lines is refused. All of them are picked out, and no others, and no branch is called impossible.
- With no fixed cuts, a design is impossible only if it has a point that no cuts on the step could meet, however far its lines were moved. Each such point is picked out once, and nothing else is.
- With fixed cuts, a design is impossible only if no cuts of the other lines could meet every point, among all that leave 10 mm and are at most 4 km long. The smallest impossible branches are picked out, and a larger one only if it would still be impossible without them.
- Any other design gets its cuts. Where lines have to make up for fixed cuts, that's checked on every run, and not proved.
- The figure for an impossible point's closest cuts is beyond its tolerance, and is one that some cuts give. None come closer within the usual limits, or if there are fixed cuts, within those of 10 mm and 4 km.

**Totals.** These are the claims of `usages` and `Usage.to_order`, in src/usage.stet.

- Each material that's used has exactly one total, and they come in order of name.
- The metres needed are enough for the cuts and the waste of all of its pieces, with less than a millimetre over.
- What's to order is just what the stock falls short by, or 0.

**Warnings.** These are claims in src/slips.stet, and of `main` in src/main.stet. The warnings' words and figures, and writing them out, are only tested.

- The free lines that end up past their usual limits are each picked out once, and no others. So are the single lines that are parents of mirrored ones.
- No list is printed until each line that's past its usual limit, and isn't fixed, has had its warning passed on to be written.
- A design with a bad line or an impossible branch gets no warning.

**Output.** These are claims of `main`, and of `batches` in src/report.stet. The proof stops before the tables and messages are filled in, so it doesn't say that each figure, such as a cut or a material's stock, is put in the right row.

- A design with a bad line exits with 2, an impossible one exits with 1, and neither prints a list. A list is made from the cuts above, for the design that was read and the step that was asked for.
- Each line is in exactly one batch, whose lines all have the same material and the same cut. Materials come in order of name. The batches of each run from the longest to the shortest, and no two of them have the same length.

## What's only tested

`stet test --thorough --scripts` tests the following on examples and on drawn designs. None of it is proved.

**Reading.**

- The files are read, and their text is turned into rows of names and numbers, with no row lost on the way. src/sheet.tests tries each separator, other columns, empty rows, and stray quotes and line breaks in any cell. The sheet of materials is split by the same code, and src/spools.tests has its own cases.
- A heading that's nearly `material` or `fixed_cut` is refused.
- A sheet that makes sense is accepted, and its points come in the right order. src/sheet.tests compares the reader with a plain model, on shuffled designs with and without a slip.

**Cuts.** src/plan.tests compares small designs with trying every cut, by the model in src/slow_model.tests.

- The order of the rows changes no cut, and no line that a refusal names.
- Waste, stock and the order of the sheet of materials change no cut. A design of one material gets the same cuts as with none, and an empty `fixed_cut` column changes nothing.
- With no fixed cuts, half a step of tolerance is always enough, and the cuts that sharing starts with put the top of each line on its nearest step.
- A fixed cut is made up for by the lines next to it, and they go no further than NOTES.md says.
- Sharing saves batches that hold a free line, and gives back tolerance that it didn't need. It's a search, and may miss the very fewest batches, or the smallest deviations even in a design of a few lines. With thousands of lines it runs out of trials, and does both jobs only in part.

**Output.** test/printed_list.py sews small and full-size wings again from the printed cuts.

- Each printed length, count, deviation and total is the one that the printed cuts give, and each fixed cut is the one that's printed. A material that no line uses isn't listed.
- Each message about an impossible point or a line that's too short has the right words and figures. The messages about fixed cuts only have examples, in src/main.tests.
- Each list has just the warnings that it should, and a warning that can't be written changes nothing.
- The program finishes, and doesn't crash.

## What's checked as it runs

The program checks the following on every run. If one of these checks failed, it would stop with no list.

- No number overflows, and no index is out of range.
- No line under 10 mm, and no fixed cut that's off the step, reaches the rounding.
- The lines that make up for fixed cuts were given enough room.
- Each material that's looked up is in its sheet.
- The reader has put each parent before the lines on it, which rules out a loop.

## Finding your way in the code

src/main.stet calls three stages in turn. The lemmas behind their claims are mostly in src/proofs/.

1. The sheets are read. grid.stet splits either one into cells, and spools.stet reads the materials. For a design, entry.stet decodes each row, branching.stet checks the tree, and sheet.stet assembles the `Design` that design.stet describes.
2. plan.stet chooses the cuts. rounding.stet states the design as a problem in whole steps, solver.stet solves it, and sharing.stet searches for fewer of the batches that batches.stet finds.
3. report.stet writes the list or the refusal, with the totals from usage.stet and the warnings from slips.stet.
