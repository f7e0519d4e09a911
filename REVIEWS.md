# Reviews

## 2027-01-09, at 4816897
I ran the built program in a terminal. On 183 random holes, its stretches, waste runs and saved bags
matched a separate model that works a centimeter at a time. Each list loaded as the same composite,
and 900 random keys a hole, with resizing, caused no panic. I also tried odd headers, quotes, line
endings, numbers, hole names and options, and files that were cut short or doubled. I saved through
links, at a file size limit, over a list that had been changed, and from two runs. Two million assays
in 20,000 holes opened in under a second, and saving them as two million bags took about as long.

### Bug
1. **A save destroys notes that were added to the list without a heading.** In the sample, press `n`,
   `c`, `s` and Enter. Leave the program open, and add a cell to the row in a text editor:

       hole,from,to,sampled_m,cu_pct,kg
       DH-01,26.00,48.00,19.67,1.228,82.6,send to lab B

   Then press `]`, `n`, `c`, `s` and Enter.
   - Right answer: the save is refused, and the file stays. The ticket and rule 12 refuse a save once
     somebody has added a column, and NOTES.md counts "a column with no heading" as one. `--picks`
     refuses this very file ("line 2: a row has too many cells"), and so does a save if the header
     ends in a comma.
   - What it did: it said "Saved 2 picks to picks.csv", and the note was gone.

### For the owner to decide
These follow README.md and NOTES.md, but could hurt a user. I saw each of them.
- **Somebody else's rows are overwritten without a warning.** Two runs load one list of two picks. The
  first adds DH-01's 92-104 and saves. The second then saves, and that pick is gone. The first still
  quits with no warning. A list of another project that's put under that name is overwritten too, and
  so are masses that were typed into `kg`. Should a save be refused if the file has changed at all?
- **A save without `--bag-length` undoes the bags.** Save the first stretch with `--bag-length 12`,
  open it with `--picks` alone, and save. Its two rows become one of 82.6 kg, with no warning. Cuts
  that were made by hand go the same way. The other way around, `q` doesn't warn if a list was loaded
  with `--bag-length` and never saved, so it stays uncut.
- **A bag may be much heavier than its row says.** With `--bag-length 10`, DH-01's 50-60 is listed as
  24.6 kg. It also has 4.00 m of unassayed core, so it holds about 41.5 kg, and the list has no sign
  of that.
- **Bags may differ by a centimeter,** which is the open question in NOTES.md. DH-01's 0-10 with
  `--bag-length 4` gives 3.33, 3.33 and 3.34 m.
- **Different holes can be lined up as one.** Three files headed `Drillhole`, which name holes A, B
  and C, open as one hole with a blend and a stretch.
- **The gap in the trays may be over the waste limit.** Take assays of 2% over 0-3, 6-6.5 and 9-12,
  with 0% between them, and 0.50 m lost from the run over 6-9. With `--max-waste 3.5`, all of 0-12 is
  outlined. If 6-6.5 is what was lost, there's no ore for 6 m.
- **Two ditto marks can hide a row that lacks a depth.** Under `from,to,cu,n`, the rows `0,3,1,"` and
  `3,,0,"` are read as just the first. The second's missing depth isn't reported.

## 2027-01-09, at 2d6a8ec
The code is the same as in the review above, so I looked elsewhere, with the built program in a
terminal. I added other kinds of column to a saved list, loaded lists through pipes and odd paths,
and saved under odd names and into a folder that had gone. I tried pasting, Ctrl-Z, signals, shrinking
the screen in a prompt, the help at 80 by 16, and names with wide or control characters. On the page
of picks, 480 presses of `x` after random scrolling and resizing, with names that wrap, removed only
the marked pick. With two million random assays and 200,000 rock types, a new grade took about a
second. Nothing panicked or hung.

### Bugs
Both lose what somebody added to a list, as the bug above does, but here the column has a heading.

1. **A save destroys a hole column that was added to a list that had none.** Take three tables with
   no hole column, each with one row over 0-12: rock `A`, cu `1` and recovered `12`. Press `c`, `s`
   and Enter. Leave the program open, and tell the core shed which hole it is:

       from,to,sampled_m,cu_pct,kg,hole
       0.00,12.00,12.00,1.000,50.4,DH-07

   Then press `s` and Enter.
   - Right answer: the save is refused, and the file stays. The ticket refuses a save once somebody
     has added a column, and rule 12 once it's one "that a list can't have". README.md says that a
     list "has a hole column just when the tables do", and `--picks` refuses this very file ("the
     header has a hole column, but the tables have none").
   - What it did: it said "Saved 1 pick to picks.csv", and the column was gone. So was a first column
     headed `Hole_ID` or `BHID`.

2. **A save destroys an added column whose heading repeats a figure's.** In the sample, press `n`,
   `c`, `s` and Enter. Leave the program open, and add the weighed mass beside the estimate:

       hole,from,to,sampled_m,cu_pct,kg,kg
       DH-01,26.00,48.00,19.67,1.228,82.6,79.3

   Then press `s` and Enter.
   - Right answer: the save is refused, and the file stays. The ticket says that "a save is refused
     if somebody has since added a column to the list", and it is if that column is headed `note`.
   - What it did: it said "Saved 1 pick to picks.csv", and 79.3 was gone. So was a seventh column
     headed `Cu_pct`. `--picks` accepts both files too, so a later run's save also drops the column.

### For the owner to decide
No rule forbids these outright, but they could hurt a user. I saw each of them.
- **More that a save wipes without a warning.** Load a list headed `hole,from,to`, add a `kg` column
  of weighed masses, and save. They're replaced by estimates. Rule 12 allows that, but it's narrower
  than the ticket's words. A last line such as `Call Ana before cutting` is wiped too, though
  `--picks` refuses that file. Refusing a save once the file has changed at all would cover these.
- **A save without `--kg-per-m` changes every mass.** Save the first stretch with `--kg-per-m 8.55`,
  open it with `--picks` alone, and save. Its 168.1 kg becomes 82.6 kg. README.md says to give
  `--bag-length` each time, but doesn't say so of this option.
- **One key can wipe a hole's picks, and there's no undo.** A hole opens with the cursors around all
  of it. After `n`, `c`, `]`, `n`, `c` and `[`, an `x` removes all that was picked in DH-01, and a `c`
  picks the whole hole instead.
- **A slip in a hole's name can outline poor rock.** Take fully recovered assays of 0.6% over 0-3 and
  6-12 in `DH-01`, and 0% over 3-6 in `dh-01`. All of 0-12 is outlined at 0.600%, though it blends to
  0.450%. The only signs are "3.00 m not assayed" and a second hole. Should names that differ only
  in case be refused?
- **Unsaved picks are lost if the terminal closes,** or at SIGTERM. Nothing is kept to recover them.
- **Of two lists, the first is ignored.** `--picks a.csv --picks b.csv` opens just b.csv's picks, with
  no message.
- **At 80 by 16, the arrows don't scroll the help.** Seven of its eight marks are off the screen.
  Page Down reaches them, but nothing says so.
