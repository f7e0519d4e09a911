# Drill Core Strip Log
A terminal viewer that lines up rock types, copper grades and lost core by depth. It outlines the
stretches that are rich enough to test, and two cursors give the blend between any depths. Core
from several holes can be picked into a trial composite, and saved as a list for the core shed.

    stet build
    tmp/main sample/rocks.csv sample/grades.csv sample/recovery.csv

It needs a terminal of at least 80 by 16, and writes no file but the list that you save. The sample
is made up. This is part of the screen after `n` and `z`:

    5 stretches with grade ≥ 0.500%, length ≥ 6.00 m, waste run ≤ 3.00 m
       Depth m Rock                 Lost       Cu % 0       2%  Stretch (sampled m)
         24.00 ~~~~~~               █▏        0.043 ▎
    A    26.00 ~~~^^^ Leached cap + █      ┌  0.830 ████▎     ┐ #1 19.67 m 1.228%
         28.00 ^^^^^^ Breccia       ▍      │  1.194 ██████    │
           ...
         46.00 vvvv^^ Andesite +           └  1.051 █████▍    ┘
     B   48.00 vvvvvv Andesite      ▍         0.157 ▉
    ────────────────────────────────────────────────────────────────────────────────
    A 26.00 to B 48.00  22.00 m blends to 1.228% Cu  #1, waste run 1.00 m
    19.67 m sampled, 2.33 m lost
    19.45 m Breccia, 1.40 m Andesite, 1.15 m Leached cap

| Keys | What they do |
|-|-|
| ↑ ↓, Page Up, Page Down, Home, End | Move the active cursor |
| ← → | Move it to the boundary above or below, in any table |
| Tab | Switch between cursors A and B |
| `a` `b` | Type a cursor's depth, or step it with ↑ ↓ |
| `g` `l` `w` | Type or step the grade, the minimum length or the waste limit |
| `n` `p` | Put the cursors around the next or previous stretch |
| `+` `-`, `z`, `f` | Zoom, fit the cursors, or fit the whole hole |
| `[` `]` | Open the previous or next hole |
| `c` `x` | Add what's between the cursors to the composite, or take it out |
| `v`, `s` | List the picks, or save the list |
| `?`, `q` | Explain the keys and the marks, or quit |

The criteria start as on the screen above, unless you give `--grade`, `--min-length` or
`--max-waste`, as in `--grade 0.8`.

## Making a list
1. In the sample, press `n` to put the cursors around the first stretch, and `c` to add it to the
   composite. Any depths will do, and they needn't be a stretch. `●` marks each row that has some.
2. Press `]`, `n` and `c` to add a stretch from the next hole. A *pick* is an unbroken range in one
   hole, so ranges that overlap or touch join. `x` takes out what's between the cursors.
3. Press `v` to see the picks. ↑ and ↓ choose one, `x` removes it, Enter shows it in the strips, and
   Escape closes the page. If the rock types don't fit, ↓ or Page Down goes on to them.

       Composite: 2 picks, 41.79 m sampled, 1.029% Cu, 175.5 kg
       4.21 m lost, 0.00 m not assayed, 0.00 m unlogged
         Hole     From m      To m Sampled m      Cu %        kg
       > DH-01     26.00     48.00     19.67     1.228      82.6
         DH-02     40.00     64.00     22.12     0.852      92.9

         Rock types, by drilled length
               36.70 m Breccia
               ...

4. Press `s`, and then Enter for the name that's offered, or type another. This is picks.csv:

       hole,from,to,sampled_m,cu_pct,kg
       DH-01,26.00,48.00,19.67,1.228,82.6
       DH-02,40.00,64.00,22.12,0.852,92.9

5. To go on with it another day, add `--picks picks.csv` to the command.
6. If a pick is too much for one bag, add `--bag-length 12` too, and save again. The screen says
   "Saved 2 picks in 4 bags to picks.csv", and the list has a row for each bag:

       hole,from,to,sampled_m,cu_pct,kg
       DH-01,26.00,37.00,9.81,1.134,41.2
       DH-01,37.00,48.00,9.86,1.322,41.4
       DH-02,40.00,52.00,10.84,1.005,45.5
       DH-02,52.00,64.00,11.28,0.704,47.3

`--bag-length` is in meters, from 0.10 to 100, with up to 2 decimals. Each pick is cut into the fewest
bags that are no longer than that, by drilled length. They're all the same length, or **within a
centimeter of each other** if the pick doesn't divide: 10 m in three bags is 3.33, 3.33 and 3.34 m. A
bag has the figures that the cursors would show between its depths, and a blank grade if it has no
sample. The option changes only what's saved. A list of bags loads as the picks that it was cut
from, so give the option each time, or the next save has a row for each pick again.

The composite's grade is one blend of all the picks. Its mass is the sampled length times
`--kg-per-m`, rounded down to 0.1 kg. That's 4.2 unless you give it, for half HQ core, and may be
above 0 and up to 100, with 2 decimals. **Mass leaves out unassayed core,** and unlogged depths too,
so the trays may hold more than it says.

A save writes the whole file or changes nothing. It replaces a file only if that holds exactly the
bytes that this run last loaded or saved under that name. If a person or another run has changed it,
the file and your picks stay as they are, and you can save under another name. A file that was put
back may be replaced, and one that was deleted is written anew. **Changes made before a list was
loaded aren't protected,** so masses that were typed into `kg` then give way to the estimates. Runs
on one machine take turns to save, but other programs don't, so a write of theirs in the instant
before the new list takes its place can still be lost.

If there are unsaved picks, `q` warns, and a second `q` quits. Ctrl-C quits at once.

A list's hole, `from` and `to` columns are read like a table's, and it has a hole column just when
the tables do. `sampled_m`, `cu_pct` and `kg` are optional and ignored, since the figures come from
today's tables. Any other column is refused, so keep notes in another file. So is a heading that's
there twice, in any letter case. An unknown hole, depths outside the hole and rows that overlap are
refused with their line.

## The tables
Each is a CSV file in UTF-8 with a header, and has intervals of its own.

| File | Columns | The value |
|-|-|-|
| Rocks | `from`, `to`, `rock` | Any name |
| Grades | `from`, `to`, `cu` | Percent copper, with up to 4 decimals |
| Recovery | `from`, `to`, `recovered` | Meters of core from that drill run |

Depths are meters, to the centimeter, down to 20,000. A blank value or a gap means "not measured".
Other columns are ignored, and rows may be in any order. Intervals that overlap, and numbers that
don't fit, are refused with their line.

Only two values aren't taken as written:
- A grade such as `<0.01` or `< 0.01` is below the lab's detection limit. It's sampled core, and
  counts at 0%. The number has to be a valid grade above 0. `>10` and `-99` are refused.
- A run often picks up a stub that the one before left behind. So a recovered length that's over the
  run's, up to 110% of it, is read as exactly the run's length. The excess isn't credited to any
  other run. More than 110% is refused.

For several holes, give all three files a hole column. It's the first of these that a file has, in
any letter case: `hole`, `hole_id`, `holeid`, `bhid`, `dhid`. Each file may use a different one.
**Any other heading is ignored,** so three files headed `Drillhole` are lined up as one hole, even if
they name three different ones.

If two hole names differ only in letter case, such as `DH-01` and `dh-01`, the tables are refused,
with a file and a line for each spelling. Names are shown and saved as they're written. **Any other
slip, such as `DH01`, still makes a separate hole.** Its rows are then missing from the hole that was
meant, so poor rock can be outlined there as unassayed core. Check the number of holes in the title.

A quoted cell may span lines, but two ditto marks (`"`) make such a cell too, and would hide the rows
that it covers. So the file is refused if a later line that the cell reaches, cut at each separator
with no regard to quotes, has numbers under both `from` and `to`. A real note can look like that, as
when its column comes before the depths, and then has to be put on one line. A hidden row that lacks
either number isn't noticed.

## How it works
- **Sampled length** is core that was both recovered and assayed. The tables don't say where in a
  run its core was lost, so the loss is spread evenly over the run, in whole centimeters.
- **A blend** weights each grade by its sampled length. Each row of the strips is such a blend, and
  shows its rock types and its lost core in proportion.
- **Ore** is sampled core at or above the chosen grade.
- **A stretch** begins and ends in ore, blends to at least the grade, and has at least the minimum
  length of sampled core. No run of waste in it is longer than the limit.
- **A run of waste** goes from one sample of ore to the next, where a sample is the core in one
  assay and one drill run. Its length is all that lies between them and wasn't lost (poor core,
  unassayed core and unlogged depths), plus the whole loss of every drill run that those two samples
  or the depths between them touch. Each drill run counts once, even where it reaches outside the
  stretch. A stretch of a single sample has its drill run's whole loss as its waste run.
- **The outlined stretches** are the set that holds the most ore without overlapping. A tie goes to
  fewer stretches, and then to less drilled length.
- **A label** gives a stretch's sampled length and its grade. The summary under the strips gives its
  drilled length too. There's no minimum recovery.

The waste run is cautious, but **it can't promise the longest gap in the trays.** Which samples have
core, and how much, still comes from spreading the loss evenly. Poor rock that came back whole is
longer than its share, and a sample of ore that was really all lost joins two runs of waste into one.

## What's proved
The proofs begin with the rows that were read from the files, and end with the numbers that are
to be drawn or saved. **That the right keys and options reach the proved code, and that its answers
reach the screen and the list, is only tested.** The proofs don't rule out a panic.

Where they speak of sampled core or ore, they take a run's loss to be spread evenly. If it was really
lost in one place, a sample may have more or less weight than it was given, and a gap may be longer,
as said above.

- **Tables.** Sorting a table keeps every row. No hole is left out or listed twice, and each
  reaches over all the rows of its three tables. No two holes that open together have names that
  differ only in letter case.
- **Recovery.** Once it's read as meters, a recovered length is refused just when it's over 110% of
  its run. Otherwise it's kept, or cut to the run's length if it's longer.
- **Splitting.** A hole's pieces keep its drilled length and its recovered length, to the
  centimeter. Each piece has its own assay's grade, and its share of its run's core.
- **Lengths.** Between any two depths in a hole, the sampled, lost, unassayed and unlogged lengths
  are each what the tables say of those centimeters, and they add up to the drilled length. Those
  above and below any depth add up to those across it. Each rock type's length is exact too.
- **Loss.** A run loses just what it didn't recover, and any part of it loses its share to within a
  centimeter, wherever the assays end.
- **Grades.** A blend's grade is the mean weighted by sampled length, rounded down. It lies between
  the lowest and the highest grade that was sampled, whatever is missing, and with no sample
  there's no grade.
- **Waste.** Cutting an assay into shorter ones of the same grade doesn't change the waste run of a
  stretch between the same two depths.
- **The viewer** always holds just the stretches that a fresh search of the open hole would find,
  with the current criteria.
- **The scale.** Zooming, fitting and resizing change no stretch, criterion or cursor, and so not
  the blend between the cursors. At any scale, each centimeter of the hole belongs to exactly one
  row, and a row has an outline just when a stretch overlaps it. Zooming goes the way that it says,
  until a row is a centimeter or the whole hole is on the screen.
- **The composite.** Adding or removing a range changes just those centimeters, and none is in two
  picks. The same centimeters always make the same picks and the same blend, in whatever order or
  portions they came. That blend is just what the tables say of them. Changing the hole, the scale
  or a criterion changes no pick, and picking changes no stretch.
- **Mass** is a length times the mass of a meter, rounded down once to 0.1 kg. That it's the sampled
  length is only tested.
- **Bags.** Cutting a pick gives no bag longer than the limit, and no fewer bags would do. They
  follow one another from its top to its bottom, with no gap or overlap. They're equal if its
  centimeters divide among them, and never differ by more than one.
- **Saving.** The program keeps a record of the bytes that this run last loaded or saved under each
  name. Under such a name, a save only writes if it finds those very bytes, or no file. Under any
  other, it only tries to make a new file. A save that works records what it wrote, under that name
  alone. One that fails leaves the record as it was, and doesn't count the picks as saved. It's only
  tested that a loaded list's bytes reach the record, that a name leads to its own file, and that a
  save which is allowed does work.

**Checked on every search:** each stretch meets the grade, the minimum length and the waste limit,
and none overlap. The search itself isn't proved, and would panic sooner than return a bad stretch.
The check is proved: of the ranges that begin and end where an assay or a run does, it passes just
those that "How it works" calls a stretch. It's also proved that a stretch's blend and its longest
run of waste are exact, and that it never goes further than the waste limit without ore.

**Checked at run time:** that a blend is only asked for inside the hole, and that a cursor or a
criterion is only set to a value in its range.

**Only tested,** against a model that works a centimeter at a time (src/model.tests), on random
tables that don't line up and have gaps:
- That the search finds the best set, or any at all. It's compared with trying every stretch in
  holes of up to about 150 pieces, and every set in holes of up to 13.
- That a file's text is read exactly, that each row goes to its own hole, that a good file is
  accepted, and that a mistake is refused with its line. That includes the choice of the hole
  column, detection limits, quotes that swallow a row, and the places given for two spellings of a
  hole's name.
- What each key does, how a typed number is read, and all that's drawn. src/sessions.tests follows
  three tables from their text to the screen, and checks every row and the summary at each scale and
  after random keys.
- The composite's line, its marks and its page, with each mass and each rock type's length.
- That a list has a row for each bag, in order, with its depths, sampled length, grade and mass.

That a saved list loads as the same picks is tested on random picks and hole names, with and without
bags. Which saves are refused is tested on two runs that save and reopen lists at random while the
files are edited, and on three that save at once. A list's repeated headings are tested on random
headers. The options, the help page, the exit codes, scrolling the page, a list's other refusals, the
counts after a save and the warning at `q` are tested by examples. So is saving on a disk that's full
or loses power, and that `--bag-length` changes neither the strips nor the page.

test/largest.py opens a 20 km hole with two million assays, which takes under two seconds and about
300 MB. With a million picks it takes about two seconds and 380 MB, and under half a second to
remove one or to save them. Picking the whole hole and saving it as 200,000 bags takes about a second.
