# Drill Core Strip Log
This terminal program helps a metallurgist choose drill core for a processing trial. It lines up rock
types, copper grades and lost core by depth, and outlines the parts that are rich enough to test. You
pick core from one hole or several, and save it as a list for the core shed.

## From three tables to a list
You need three CSV files, and a terminal of at least 80 by 16. Each file has a header and depth
intervals of its own. The folder sample/ has a made-up set with two holes.

| File | Columns | The value |
|-|-|-|
| Rocks | `hole`, `from`, `to`, `rock` | Any name |
| Grades | `hole`, `from`, `to`, `cu` | Percent copper, with up to 4 decimals |
| Recovery | `hole`, `from`, `to`, `recovered` | Meters of core from that drill run |

1. Build the program, and open the sample.

       stet build
       tmp/main sample/rocks.csv sample/grades.csv sample/recovery.csv

2. Each outline is a *stretch*, which is a continuous part of the hole that meets three criteria. Its
   core averages at least a chosen *grade*, there's at least a *minimum length* of that core, and no
   run of poor or missing core in it is longer than the *waste limit*. Press `n` to put the cursors A
   and B around the first stretch, and `z` to zoom to it. This is part of the screen:

       5 stretches with grade ≥ 0.500%, length ≥ 6.00 m, waste run ≤ 3.00 m
          Depth m Rock                 Lost       Cu % 0       2%  Stretch (sampled m)
            24.00 ~~~~~~               █▏        0.043 ▎
       A    26.00 ~~~^^^ Leached cap + █      ┌  0.830 ████▎     ┐ #1 19.67 m 1.228%
            28.00 ^^^^^^ Breccia       ▍      │  1.194 ██████    │
              ...
            46.00 vvvv^^ Andesite +           └  1.051 █████▍    ┘
        B   48.00 vvvvvv Andesite      ▍         0.157 ▉
       ────────────────────────────────────────────────────────────────────────────────
       A 26.00 to B 48.00  22.00 m blends to 1.228% Cu  #1, waste run 1.00 m
       19.67 m sampled, 2.33 m lost
       19.45 m Breccia, 1.40 m Andesite, 1.15 m Leached cap

   The stretch is 22.00 m as drilled. Of that, 19.67 m is *sampled*, which means that it was both
   recovered and assayed.

3. Press `c` to pick what's between the cursors, which needn't be a stretch. A *pick* is an unbroken
   range in one hole, and `●` marks its rows. Together the picks make the *composite*.
4. Press `]` to open the next hole, and `n` and `c` to pick its first stretch too.
5. Press `v` to see the picks. Their rock types come below them.

       Composite: 2 picks, 41.79 m sampled, 1.029% Cu, 175.5 kg
       4.21 m lost, 0.00 m not assayed, 0.00 m unlogged
         Hole     From m      To m Sampled m      Cu %        kg
       > DH-01     26.00     48.00     19.67     1.228      82.6
         DH-02     40.00     64.00     22.12     0.852      92.9

6. Press `s`, and then Enter to take the name that's offered. Press `q` to quit. This is picks.csv:

       hole,from,to,sampled_m,cu_pct,kg
       DH-01,26.00,48.00,19.67,1.228,82.6
       DH-02,40.00,64.00,22.12,0.852,92.9

7. To go on another day, load the list. If a pick is too much for one bag, give a bag length too.

       tmp/main sample/rocks.csv sample/grades.csv sample/recovery.csv --picks picks.csv --bag-length 12

   After `s` and Enter, the screen says "Saved 2 picks in 4 bags to picks.csv", and the list has a
   row for each bag:

       hole,from,to,sampled_m,cu_pct,kg
       DH-01,26.00,37.00,9.81,1.134,41.2
       DH-01,37.00,48.00,9.86,1.322,41.4
       DH-02,40.00,52.00,10.84,1.005,45.5
       DH-02,52.00,64.00,11.28,0.704,47.3

| Keys | What they do |
|-|-|
| ↑ ↓, Page Up, Page Down, Home, End | Move the active cursor |
| ← → | Move it to the boundary above or below, in any table |
| Tab | Switch between cursors A and B |
| `a` `b` | Type a cursor's depth, or step it with ↑ ↓ |
| `g` `l` `w` | Type or step the grade, the minimum length or the waste limit |
| `n` `p` | Put the cursors around the next or previous stretch |
| `+` `-`, `z`, `f` | Zoom, fit the cursors, or fit the whole hole |
| `[` `]` | Open the previous or next hole |
| `c` `x` | Add what's between the cursors to the composite, or take it out |
| `v` | List the picks. There, ↑ ↓ choose or scroll, `x` removes a pick, Enter shows it and Escape goes back |
| `s` | Save the list, under the name that's offered or one that you type |
| `?` | Explain the keys and the marks. If the help doesn't fit, Page Down scrolls it, and the arrows don't |
| `q` | Quit |

## Options
| Option | What it sets | Default | Range |
|-|-|-|-|
| `--grade` | A stretch's lowest grade, in percent copper | 0.5 | 0 to 100, with up to 3 decimals |
| `--min-length` | A stretch's least sampled length, in meters | 6 | 0 to 20,000, with up to 2 decimals |
| `--max-waste` | The waste limit, in meters | 3 | 0 to 20,000, with up to 2 decimals |
| `--kg-per-m` | What a meter of sampled core weighs, in kg | 4.2, for half HQ core | Above 0 and up to 100, with up to 2 decimals |
| `--bag-length` | The most drilled length in a bag, in meters | No bags | 0.1 to 100, with up to 2 decimals |
| `--picks` | A saved list to start with | No picks | One file |

**A list remembers neither `--kg-per-m` nor `--bag-length`, so give both each time.** Otherwise the
next save has masses at 4.2 kg to the meter, and a row for each pick again. An option that's repeated
takes its last value, so `--picks a.csv --picks b.csv` loads only b.csv.

## Rules and limits
### Tables
- Files are in UTF-8. Depths are meters, to the centimeter, down to 20,000. A blank value or a gap
  means "not measured". Other columns are ignored, and rows may be in any order. Intervals that
  overlap, and numbers that don't fit, are refused with their line.
- A grade such as `<0.01` or `< 0.01` is below the lab's detection limit. It's sampled core, and
  counts at 0%. The number has to be a valid grade above 0. `>10` and `-99` are refused.
- A drill run often picks up a stub that the one before left behind. So a recovered length of up to
  110% of its run is cut to the run's length, and no other run gets the excess. More is refused.
- For a single hole, all three files may leave out the hole column. That column is the first of these
  that a file has: `hole`, `hole_id`, `holeid`, `bhid`, `dhid`. **No other heading counts,** so three
  files headed `Drillhole` are lined up as one hole, even if they name three different ones.
- Hole names that differ only in letter case, such as `DH-01` and `dh-01`, are refused, with a file
  and a line for each. **Any other slip, such as `DH01`, makes a separate hole.** Its rows are then
  missing from the hole that was meant, so poor rock can be outlined there as unassayed core. Check
  the number of holes in the title.
- A quoted cell may span lines, but two ditto marks (`"`) make such a cell too, and would hide rows.
  So a file is refused if a later line of such a cell seems to have numbers under both `from` and
  `to`. Put a real note that looks like that on one line. A hidden row that lacks either number isn't
  noticed.
- A 20 km hole with two million assays opens in under two seconds, and takes about 300 MB. With a
  million picks, that's about two seconds and 380 MB.

### Grades and stretches
- The tables don't say where in a drill run its core was lost, so the loss is spread evenly over the
  run, in whole centimeters. There's no minimum recovery.
- A *blend* weights each grade by its sampled length. Each row of the strips is a blend, and shows its
  rock types and its lost core in proportion.
- *Ore* is sampled core at or above the chosen grade. A stretch begins and ends in ore.
- A *run of waste* goes from one sample of ore to the next, where a sample is the core in one assay
  and one drill run. Its length is all that lies between them and wasn't lost (poor core, unassayed
  core and depths that the recovery table leaves unlogged), plus the whole loss of every drill run
  that those two samples or the depths between them touch. Each drill run counts once, even where it
  reaches outside the stretch. A stretch of a single sample has its drill run's whole loss as its
  waste run.
- That's cautious, but **it can't promise the longest gap in the trays.** Poor rock that came back
  whole is longer than its even share, and a sample of ore that was really all lost joins two runs of
  waste into one.
- The outlined stretches are the set that holds the most ore without overlapping. A tie goes to fewer
  stretches, and then to less drilled length.

### Picks and bags
- Picks that overlap or touch join. The composite's grade is one blend of them all.
- Mass is the sampled length times `--kg-per-m`, rounded down to 0.1 kg. **It leaves out unassayed
  core and unlogged depths,** so the trays may hold more than it says.
- Each pick is saved as the fewest bags that fit. They're equal, or within a centimeter of each other
  if the pick doesn't divide, so 10 m in three bags is 3.33, 3.33 and 3.34 m. A bag has the figures
  that the cursors would show between its depths, and a blank grade if it has no sample.
- **There's no undo.** A hole opens with the cursors around all of it, so `x` then removes all of its
  picks.
- If there are unsaved picks, `q` warns, and a second `q` quits. Ctrl-C quits at once, and **unsaved
  picks are lost if the terminal closes.**

### Saving and loading
- The program writes no file but the list. A save writes the whole list or changes nothing.
- A save replaces a file only if that holds exactly the bytes that this run last loaded or saved
  under that name. Otherwise the file and your picks stay as they are, and you can save under another
  name. A file that was put back may be replaced, and one that was deleted is written anew.
- Runs on one machine take turns to save, but other programs don't. A write of theirs in the instant
  before the new list takes its place can still be lost.
- A list's hole, `from` and `to` columns are read like a table's, and it has a hole column just when
  the tables do. Rows that touch join, so bags load as the picks that they were cut from. An unknown
  hole, depths outside the hole and rows that overlap are refused with their line.
- `sampled_m`, `cu_pct` and `kg` are optional and ignored, since the figures come from today's
  tables. So **masses that were typed into a list before it's loaded give way to the estimates.** Any
  other column is refused, as is a heading that's there twice, so keep notes in another file.

## What's proved, checked and tested
The proofs begin with the rows that were read, and end with the numbers that are to be drawn or
saved. They take a drill run's loss to be spread evenly, and they don't rule out a crash.

**These are proved:**
- Sorting a table loses no row, no hole is left out, and no two holes have names that are the same but
  for letter case. The 110% rule is applied exactly.
- Splitting intervals keeps their drilled and recovered lengths to the centimeter. Between any two
  depths, the lengths and the blend are what the tables say, and missing core has no weight.
- Cutting an assay into shorter ones of the same grade doesn't change the waste run of a stretch
  between the same two depths.
- The stretches are always those that a fresh search would find. The scale changes no stretch, cursor
  or pick, and each centimeter belongs to exactly one row.
- Adding or removing a range changes just those centimeters of the composite. Its blend is what the
  tables say of them, in whatever order they were picked.
- A pick's bags fit the limit, are the fewest that do, cover it exactly and differ by at most a
  centimeter.
- A save only replaces a file if it finds there the bytes that the run has on record for that name,
  and a save that works records what it wrote.

**These are checked as it runs.** The search isn't proved, but a proved check confirms each time that
every stretch meets the three criteria and that none overlap. The program also checks that a blend is
inside its hole, and that a cursor or a criterion is in its range.

**The rest is only tested,** by examples, or against a slow model on random tables. That includes:
- The search finds the best set of stretches, or any at all.
- Files, options and typed numbers are read exactly, each row goes to its own hole, and mistakes are
  refused.
- The right keys and options reach the proved code, and its answers reach the screen and the list.
  Mass comes from the sampled length, and a saved list loads as the same picks.
- A loaded list's bytes go on record, a name leads to its own file, and a save that's allowed works.
  Runs that save at once take turns, and a full disk or a power cut never leaves part of a list.
