# Reviews

## 2027-01-07, second review, at 7d6a84b (the same code)

**No bug found.**

### For the owner to decide

These are in addition to the five of the first review, below. Each follows the tickets or NOTES.md, and gives a list with exit 0 and no warning. The worst is first.

1. **Sharing can undo a small retrim, or triple it.** List examples/wing.csv at step 1, and fix every line but A7 at its cut. Make A7 5 mm longer. It gets its old cut of 1158 again, to join eight fixed lines, and its point is off by -4.7 mm where 1163 would give +0.3. Make A2 3 mm longer in the same way, and its cut grows by 9 mm. Taking the 48 uppers one at a time, 15 kept their old cut after a change of 5 mm, and 28 after one of 3 mm. All stay within tolerance, and the ticket lets a line join a fixed batch. But if that batch is already made, joining it saves no work. Tightening the point's tolerance avoids it. Should a batch of fixed lines alone count as a saving?
2. **A `no` on a main leaves one side without it.** In examples/mixed.csv, change A's `mirrored` to `no`, with examples/spools.csv at step 5. The list has one A, and `Needed` for PPSL 200 falls from 17.76 to 13.32 m. It's read as a centre line that carries both sides' uppers, and the list shows `one` under `Sides`. The same slip on a line further up is refused. If your wings have no such centre lines, should this be refused too?
3. **`To order` counts lines that are already made**, as the ticket asks. In examples/mixed.csv, make a2 15 mm longer and fix the rest at their cuts in README.md. It says to order 1.73 m of PPSL 120, though the two new pieces take 3.3 m and there are 8 in stock. Do you want a total for the new lines alone?

Smaller things:

- The advice to "try a finer step" is given even when every line on the impossible path is fixed, where no step can help. A finer step can also be refused: examples/retrim.csv at step 2 has a1's 1625 off the step.
- A file that starts with two byte order marks loses its first column with no warning, if that's `fixed_cut` or `material`. This is another case of the first review's item 1.
- At steps of 0.01 and 0.001, lines of 1000 and 1010 mm with tolerances of 5 don't share 1005. At 0.1, 0.5 and 1 they do.

### What was tried

- 1,500 retrims of the full wing, each with 10 to 90% of its lines fixed and up to four lengths changed. A separate model agreed on which 464 were impossible. In the rest, no fixed cut moved, every deviation was right and within tolerance, no line passed its usual limit on a main that didn't need it, and shuffling the rows changed no cut.
- The full wing with a row for each side, at eight steps, and at four tolerances for two of them. The sides never differed.
- Whether moving any one batch would lessen the deviations, on wings of 84 to 3,024 lines. The largest such move was 1 mm up to 1,008 lines, and 3 mm at 3,024.
- 2,688 ways of saving the two sheets: each column first, four separators, all cells quoted, CRLF, a byte order mark, an empty first row and capital headings. All gave the same list. UTF-16, CR line endings, a `sep=` line and a row of totals are refused.
- Thousands marks and decimal commas with each separator, which never gave a list with a wrong number. Names such as `null` and `=A1`, and names with control characters.
- Twenty spellings of `--step`, repeated and empty options, closed standard streams, both sheets from pipes, a pipe that stalls for 35 s, and a file name that isn't UTF-8.
- 16,384 columns, a million empty rows, 200,000 materials, 200,000 impossible points, and every limit at its greatest with step 0.001. None took over 3 s.

## 2027-01-07, at f091407 (after fixed cuts)

**No bug found.**

### For the owner to decide

Each of these follows README.md or NOTES.md, but gives a list with exit 0 and no warning where it could spoil a set of lines. The worst is first.

1. **A near miss in a heading drops every fixed cut.** In examples/retrim.csv, write `Fixed cut` for `fixed_cut`, at step 5. It's ignored like any other column, so A, fixed at 4420, is listed at 4425, and a1, fixed at 1625, at 1620. A fixed line has no mark, so nothing on the list shows it. On examples/wing.csv at step 1, with A1 made 15 mm longer, 38 of the 83 cuts that were to stay changed. `fixed-cut`, `fixed_cuts`, `fixed_cut (mm)` and a trailing no-break space are ignored too. So is `materials` for `material`, and then a batch mixes materials. Should such headings be refused, or ignored ones be named?
2. **A wrong fixed cut is made up for, however wrong it is** (the open question in NOTES.md). In examples/retrim.csv, empty a1's cell and give A 4200, its `Finished`, in place of 4420, its `Cut`. Then a1 and a2 are cut to 1850, and shown as off by +3.9 and -4.6 mm. On the main that's really there, both points would be about 220 mm long. It works downward too: fixing only a1, at 625 for 1625, makes A a metre long and a2 a metre short. Should going past the usual limit give a warning?
3. **A line that's already made takes today's allowances.** Fix a 4200 mm main at 4420, with its allowances of 120 and 100 coming from the sheet of materials. Then change the 120 there to 140, for new lines. The old main is now taken to finish at 4180, so its new upper is cut 20 mm longer, with a deviation of 0. Writing a made line's allowances in its own row avoids that. Should a fixed line have to?
4. **Left and right lines with a row each can differ.** With one 4000 mm main fixed 30 mm long and its twin left free, the mains differ by 30 mm, and so do their uppers. With nothing fixed, the sides never differed in 1,331 lists. You accepted separate rows before there were fixed cuts.
5. **A file that's cut short at the end of a row gives a smaller wing.** Without its last row, examples/small.csv gets a list with no b2. Only the count of pieces shows it, and the format gives the program no way to tell.

Smaller things:

- The search can miss the smallest deviations even on four or five lines, though they stay within tolerance. Take a 4000 mm main with uppers of 1000 (fixed at 1010), 1200, 1300 and 1400, no allowances, tolerances of 10 and step 1. The fixed upper's point is left at +2, where a main of 3990 would put all four at 0.
- `Yes` under `mirrored` is refused, and so is an unquoted `5" loop` in a column of notes.
- A column that's missing from the sheet of materials is reported on line 2, though the headings are on line 1.

### What was tried

- 12,000 random designs of up to 10 lines, at steps from 0.001 to 25.4, with and without materials, their sheet and fixed cuts, each in two orders of its rows. A separate model agreed on every exit code, impossible point and closest figure, and found no wrong cut, count, deviation or total, and no line past its usual limit on a main that didn't need it. Of 3,417 lists that were compared with trying every cut, all had the fewest batches, 14 missed the smallest deviations, and 17 the smallest changes to lines.
- Retrims of examples/wing.csv at eight steps: its own list fed back as fixed cuts, and each line lengthened by 15 mm with the rest fixed. No fixed cut moved.
- 1,500 designs with no fixed cuts, on this build and the one from before that ticket. The output was identical.
- Odd numbers and names, byte order marks, quoted cells, semicolons and tabs, ragged rows, repeated and look-alike headings, and a design pasted twice.
- Both sheets cut short, a link, a folder, the design given as its own materials, the list piped back in, and a full disk.
- A million lines, with and without fixed cuts (5 s), and a chain of 200,000 lines of the greatest length (1 s).
