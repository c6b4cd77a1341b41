# Reviews

## 2027-01-07, at f091407 (after fixed cuts)

**No bug found.**

### For the owner to decide

Each of these follows README.md or NOTES.md, but gives a list with exit 0 and no warning where it could spoil a set of lines. The worst is first.

1. **A near miss in a heading drops every fixed cut.** In examples/retrim.csv, write `Fixed cut` for `fixed_cut`, at step 5. It's ignored like any other column, so A, fixed at 4420, is listed at 4425, and a1, fixed at 1625, at 1620. A fixed line has no mark, so nothing on the list shows it. On examples/wing.csv at step 1, with A1 made 15 mm longer, 38 of the 83 cuts that were to stay changed. `fixed-cut`, `fixed_cuts`, `fixed_cut (mm)` and a trailing no-break space are ignored too. So is `materials` for `material`, and then a batch mixes materials. Should such headings be refused, or ignored ones be named?
2. **A wrong fixed cut is made up for, however wrong it is** (the open question in NOTES.md). In examples/retrim.csv, empty a1's cell and give A 4200, its `Finished`, in place of 4420, its `Cut`. Then a1 and a2 are cut to 1850, and shown as off by +3.9 and -4.6 mm. On the main that's really there, both points would be about 220 mm long. It works downward too: fixing only a1, at 625 for 1625, makes A a metre long and a2 a metre short. Should going past the usual limit give a warning?
3. **A line that's already made takes today's allowances.** Fix a 4200 mm main at 4420, with its allowances of 120 and 100 coming from the sheet of materials. Then change the 120 there to 140, for new lines. The old main is now taken to finish at 4180, so its new upper is cut 20 mm longer, with a deviation of 0. Writing a made line's allowances in its own row avoids that. Should a fixed line have to?
4. **Left and right lines with a row each can differ.** With one 4000 mm main fixed 30 mm long and its twin left free, the mains differ by 30 mm, and so do their uppers. With nothing fixed, the sides never differed in 1,331 lists. You accepted separate rows before there were fixed cuts.
5. **A file that's cut short at the end of a row gives a smaller wing.** Without its last row, examples/small.csv gets a list with no b2. Only the count of pieces shows it, and the format gives the program no way to tell.

Smaller things:

- The search can miss the smallest deviations even on four or five lines, though they stay within tolerance. Take a 4000 mm main with uppers of 1000 (fixed at 1010), 1200, 1300 and 1400, no allowances, tolerances of 10 and step 1. The fixed upper's point is left at +2, where a main of 3990 would put all four at 0.
- `Yes` under `mirrored` is refused, and so is an unquoted `5" loop` in a column of notes.
- A column that's missing from the sheet of materials is reported on line 2, though the headings are on line 1.

### What was tried

- 12,000 random designs of up to 10 lines, at steps from 0.001 to 25.4, with and without materials, their sheet and fixed cuts, each in two orders of its rows. A separate model agreed on every exit code, impossible point and closest figure, and found no wrong cut, count, deviation or total, and no line past its usual limit on a main that didn't need it. Of 3,417 lists that were compared with trying every cut, all had the fewest batches, 14 missed the smallest deviations, and 17 the smallest changes to lines.
- Retrims of examples/wing.csv at eight steps: its own list fed back as fixed cuts, and each line lengthened by 15 mm with the rest fixed. No fixed cut moved.
- 1,500 designs with no fixed cuts, on this build and the one from before that ticket. The output was identical.
- Odd numbers and names, byte order marks, quoted cells, semicolons and tabs, ragged rows, repeated and look-alike headings, and a design pasted twice.
- Both sheets cut short, a link, a folder, the design given as its own materials, the list piped back in, and a full disk.
- A million lines, with and without fixed cuts (5 s), and a chain of 200,000 lines of the greatest length (1 s).
