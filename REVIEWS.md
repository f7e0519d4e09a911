# Reviews

## 2027-01-09, at 4816897
I ran the built program in a terminal. On 183 random holes, its stretches, waste runs and saved bags
matched a separate model that works a centimeter at a time. Each list loaded as the same composite,
and 900 random keys a hole, with resizing, caused no panic. I also tried odd headers, quotes, line
endings, numbers, hole names and options, and files that were cut short or doubled. I saved through
links, at a file size limit, over a list that had been changed, and from two runs. Two million assays
in 20,000 holes opened in under a second, and saving them as two million bags took about as long.

### Bug
1. **A save destroys notes that were added to the list without a heading.** In the sample, press `n`,
   `c`, `s` and Enter. Leave the program open, and add a cell to the row in a text editor:

       hole,from,to,sampled_m,cu_pct,kg
       DH-01,26.00,48.00,19.67,1.228,82.6,send to lab B

   Then press `]`, `n`, `c`, `s` and Enter.
   - Right answer: the save is refused, and the file stays. The ticket and rule 12 refuse a save once
     somebody has added a column, and NOTES.md counts "a column with no heading" as one. `--picks`
     refuses this very file ("line 2: a row has too many cells"), and so does a save if the header
     ends in a comma.
   - What it did: it said "Saved 2 picks to picks.csv", and the note was gone.

### For the owner to decide
These follow README.md and NOTES.md, but could hurt a user. I saw each of them.
- **Somebody else's rows are overwritten without a warning.** Two runs load one list of two picks. The
  first adds DH-01's 92-104 and saves. The second then saves, and that pick is gone. The first still
  quits with no warning. A list of another project that's put under that name is overwritten too, and
  so are masses that were typed into `kg`. Should a save be refused if the file has changed at all?
- **A save without `--bag-length` undoes the bags.** Save the first stretch with `--bag-length 12`,
  open it with `--picks` alone, and save. Its two rows become one of 82.6 kg, with no warning. Cuts
  that were made by hand go the same way. The other way around, `q` doesn't warn if a list was loaded
  with `--bag-length` and never saved, so it stays uncut.
- **A bag may be much heavier than its row says.** With `--bag-length 10`, DH-01's 50-60 is listed as
  24.6 kg. It also has 4.00 m of unassayed core, so it holds about 41.5 kg, and the list has no sign
  of that.
- **Bags may differ by a centimeter,** which is the open question in NOTES.md. DH-01's 0-10 with
  `--bag-length 4` gives 3.33, 3.33 and 3.34 m.
- **Different holes can be lined up as one.** Three files headed `Drillhole`, which name holes A, B
  and C, open as one hole with a blend and a stretch.
- **The gap in the trays may be over the waste limit.** Take assays of 2% over 0-3, 6-6.5 and 9-12,
  with 0% between them, and 0.50 m lost from the run over 6-9. With `--max-waste 3.5`, all of 0-12 is
  outlined. If 6-6.5 is what was lost, there's no ore for 6 m.
- **Two ditto marks can hide a row that lacks a depth.** Under `from,to,cu,n`, the rows `0,3,1,"` and
  `3,,0,"` are read as just the first. The second's missing depth isn't reported.
