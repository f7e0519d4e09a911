# Notes

## Open questions
None.

## Rules that must always hold
1. A blend weights each grade by the length of core that was sampled. Missing core is never treated
   as zero or as ore. It has no weight in a blend, it doesn't count toward the minimum length, and
   depths with no sample have no grade.
2. Every outlined stretch meets the grade, the minimum length and the waste limit. A run of waste
   counts the whole loss of every drill run that it touches.
3. No core is in two stretches, and no other choice of stretches would hold more ore.
4. Splitting intervals preserves their total length to the centimeter, both drilled and recovered.
5. Cutting an assay into shorter ones of the same grade never changes the waste run between the same
   two ends of a stretch.
6. Each choice changes only what it's for. The scale changes the picture, and never a stretch or the
   blend between the cursors. Picks outlast any change of hole, scale or criteria, and never affect
   a stretch. `--bag-length` changes what's saved, and no pick, stretch or figure in the strips or on
   the page of picks.
7. A table is read exactly as it's written, or refused with its line. Only two values aren't taken
   as written. A grade below a detection limit, such as `<0.01`, is sampled core at 0%. A recovered
   length that's over its run's, up to 110% of it, is exactly the run's length.
8. No two holes that open together have names that differ only in letter case.
9. The composite holds exactly the centimeters that were added and not since removed, each counted
   once. Its figures don't depend on the order or the portions in which they were picked, and never
   come from rounded figures.
10. No bag is longer than `--bag-length`, and no pick is cut into more bags than that takes.
11. Saving a list and loading it with the same tables gives the same composite.
12. A save replaces a file only if that holds exactly the bytes that this run last loaded or saved
    under that name, so it destroys nothing that was written there since. The owner accepts one
    limit. Only runs on one machine take turns to save, so another program's write in the instant
    between the comparison and the replacement can be lost. A save writes the whole file or changes
    nothing, and the picks stay either way.
13. `q` warns just when the picks differ from those last loaded or saved. It goes by the picks alone,
    even if `--bag-length` would cut them another way, or the file has since changed or gone.

## Other rules
### Reading files
- Headings may be in any case. Rock types, and the holes' names in a list, have to match exactly.
- Letter case in a hole's name is Unicode's, so `PEÑA` clashes with `Peña`, and `GROSS` with `Groß`.
  Turkish `İ` and `ı` don't count as cases of `i`. Only the first clash is reported, with the first
  place that each spelling appears, going through the rocks, the grades and then the recovery.
- Cells may be separated by commas, semicolons, tabs or bars, and the header decides which. Each row
  needs as many cells as the header.
- A decimal mark is always a point. A number may have a sign or an exponent, so `1e2` is 100 and `-0`
  is 0. A recovered length is at most 20,000 m, like a depth, whatever its run's length.
- To tell whether a quote swallows a row, each later line of its cell is cut at every separator with
  no regard to quotes, and any number counts, even `-1` or `3.048`. That's reported before any other
  mistake in the rows, though a quote that's never closed is refused as that. In a list, a cell that's
  exactly a hole's name is never taken to swallow a row.
- A file that isn't UTF-8 is refused with the first line that isn't. If a column that's read is
  missing or is there twice, the message names the column and not a line.
- A hole that's missing from a file opens with nothing measured in that strip.
- In a list, a second hole heading or a column with no heading is another column, and is refused.
  Of two rows that overlap, the later line is named first.
- The exit code is 1 for a file that's refused or no terminal, 2 for a wrong option, and 130 after
  Ctrl-C.

### The strips
- Grades are shown to 3 decimals, rounded down. A grade that's typed has at most 3, like `--grade`.
- Spreading a loss makes single centimeters show as lost at the finest scales, though their places
  weren't measured. It can also leave a very short assay with no core, and so with no weight and no ore.
- Any loss in a row shows as at least a sliver, however coarse the scale.
- Where the recovery table says nothing, depths show as unlogged and not as lost, and an assay has no
  weight.
- A stretch ends where an assay or a drill run does, and never because of a rock type. Its outline
  covers each row that it touches, so a coarse row's grade can include rock outside it. Its label
  gives its sampled length and its grade.
- A bar is yellow at or above the chosen grade, and blue below it. The strip's full width is a
  round grade of at least three times the hole's mean, up to 100%.
- A rock type is named in the top row and wherever it changes. A long name is cut off with …, so two
  may look alike, but a blank always means the same as above. The list of rock types between the
  cursors is cut off in the same way.
- The scale is never coarser than it takes to fit the whole hole, even after the terminal has grown.
  The composite's line takes a row from the strips, which can change the scale that fits.
- Opening another hole keeps the criteria, and resets the cursors and the scale. Enter on a pick keeps
  the scale if its hole is already open.
- Escape in a prompt puts back the value, and the cursor that was active.

### The page of picks
- It gives its lost, unassayed and unlogged lengths even if they're 0. Rock types of the same length
  go by the first pick that has them, and depths with no rock type come last.
- A long name wraps. `x` and Enter do nothing while the chosen pick is off the screen.
- `s`, `q` and `?` work there too. It opens, and a list can be saved, with no picks.

### Saving
- Each pick's or bag's mass is rounded down by itself, so the rows may add up to less than the
  composite, and a pick's bags to less than the pick.
- A cut between two bags is where equal bags would put it, with its depth rounded down to the
  centimeter.
- A typed file name may be any path. Spaces around it are dropped, and `~` means nothing special.
  Names are compared as they're spelled, so `./picks.csv` isn't `picks.csv`.
- A saved list is UTF-8, with commas and LF. A hole's name is shown and saved exactly as it's written,
  even if a spreadsheet would take it for a number or a formula.
