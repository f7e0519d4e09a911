# Drill Core Strip Log
A terminal viewer that lines up rock types, copper grades and lost core by depth. It outlines the
stretches that are rich enough to test, and two cursors give the blend between any depths.

    stet build
    tmp/main sample/rocks.csv sample/grades.csv sample/recovery.csv

It needs a terminal of at least 80 by 16, and only reads its files. The sample is made up. This is
part of the screen after `n` and `z`:

    5 stretches with grade ≥ 0.500%, length ≥ 6.00 m, waste run ≤ 3.00 m
       Depth m Rock                 Lost       Cu % 0       2%  Stretch
         24.00 ~~~~~~               █▏        0.043 ▎
    A    26.00 ~~~^^^ Leached cap + █      ┌  0.830 ████▎     ┐ #1 22.00 m 1.228%
         28.00 ^^^^^^ Breccia       ▍      │  1.194 ██████    │
           ...
         46.00 vvvv^^ Andesite +           └  1.051 █████▍    ┘
     B   48.00 vvvvvv Andesite      ▍         0.157 ▉
    ────────────────────────────────────────────────────────────────────────────────
    A 26.00 to B 48.00  22.00 m blends to 1.228% Cu  #1, waste run 0.46 m
    19.67 m sampled, 2.33 m lost
    19.45 m Breccia, 1.40 m Andesite, 1.15 m Leached cap

| Keys | What they do |
|-|-|
| ↑ ↓, Page Up, Page Down, Home, End | Move the active cursor |
| ← → | Move it to the boundary above or below, in any table |
| Tab | Switch between cursors A and B |
| `a` `b` | Type a cursor's depth, or step it with ↑ ↓ |
| `g` `l` `w` | Type or step the grade, the minimum length or the waste limit |
| `n` `p` | Put the cursors around the next or previous stretch |
| `+` `-`, `z`, `f` | Zoom, fit the cursors, or fit the whole hole |
| `[` `]` | Open the previous or next hole |
| `?`, `q` | Explain the keys and the marks, or quit |

The criteria start as on the screen above, unless you give `--grade`, `--min-length` or
`--max-waste`, as in `--grade 0.8`.

## The tables
Each is a CSV file in UTF-8 with a header, and has intervals of its own.

| File | Columns | The value |
|-|-|-|
| Rocks | `from`, `to`, `rock` | Any name |
| Grades | `from`, `to`, `cu` | Percent copper, with up to 4 decimals |
| Recovery | `from`, `to`, `recovered` | Meters of core from that drill run |

Depths are meters, to the centimeter, down to 20,000. A blank value or a gap means "not measured".
For several holes, give all three files a `hole` column. Other columns are ignored, and rows may be
in any order. Intervals that overlap, and numbers that don't fit, are refused with their line.

## How it works
- **Sampled length** is core that was both recovered and assayed. The tables don't say where in a
  run its core was lost, so the loss is spread evenly over the run, in whole centimeters.
- **A blend** weights each grade by its sampled length. Each row of the strips is such a blend, and
  shows its rock types and its lost core in proportion.
- **Ore** is sampled core at or above the chosen grade.
- **A stretch** begins and ends in ore, blends to at least the grade, and has at least the minimum
  length of sampled core. No run of waste in it is longer than the limit. A run is the poor or
  missing core between two samples of ore, plus whatever was lost from those two.
- **The outlined stretches** are the set that holds the most ore without overlapping. A tie goes to
  fewer stretches, and then to less drilled length.

## What's proved
- Lining up the assays with the drill runs keeps the total drilled length and the total recovered
  length, to the centimeter. Each piece has its own assay's grade, and its share of its run's core.
- A blend's grade is the mean weighted by sampled length, rounded down. It lies between the lowest
  and the highest grade that was sampled, whatever is missing, and with no sample there's no grade.
- The sampled length and the copper above and below any depth add up to those across it.
- At any scale, each centimeter of the hole belongs to exactly one band of depths. Showing one band
  in each row is only tested.

**Checked on every search:** each stretch meets the grade, the minimum length and the waste limit,
and none overlap. It's proved that this check lets no other stretch through, and that the viewer
only holds stretches that passed it for the current hole and criteria. The search itself isn't
proved, and would panic sooner than return a bad stretch.

**Only tested:** that the search finds the best set (against trying every set, on small holes),
reading the files, the lengths of rock types, telling lost from unassayed and unlogged core, the
keys, and all that's drawn. test/largest.py opens a 20 km hole with two million assays, which takes
under two seconds and about 300 MB.
