# Notes

## Open questions about the spec
- **Does a value pass along a chain of repeats, in a source that goes around more than twice?** It
  doesn't. A missing cell only looks 360 degrees to each side, at what the file holds there, so a
  valid cell that's 720 degrees away isn't used.

## Rules that must always hold
1. Rotating a cell center and rotating it back returns it to within 1e-9 degrees of arc.
2. Every row is in the block that the block index names, and that block's range covers it.
3. A wrapped column is always between zero and the width minus one, so the dateline leaves no seam.
4. A missing value is never blended into my results. With `bilinear` and `nearest`, I get the
   nearest valid cell, or a missing one.
5. With every method, the cached blocks never take more than my byte budget, and the budget never
   changes a bit of my results.
6. A run that fails leaves no partial output, and no run changes my source file.
7. Averaging neither makes nor loses rain. When the target's cells cover the source once, with
   `--min-cover 0`, the sum of value × cover × area over the valid results is the source's own total
   of value × area, to within 0.01% of that total taken without signs.
8. A missing value never enters a mean, and a mean is never outside the range of the valid cells
   that it overlaps. So a constant field stays exactly constant, and rain is never negative.
9. Asking for the cover with `--cover` doesn't change a bit of TARGET.
10. The file that `--cover` writes has the very bytes that `--method cover` gives, under any budget.
11. A global source with no missing cell, that reaches both poles, never gives a missing result.
12. When overlapping runs with the same TARGET and FILE all exit with 0, the two files belong
    together.
13. Every written cover is from 0 to 1, whatever the marker.

## Other rules
- Only a global source has its last column blended with its first. A source may repeat columns past
  360 degrees.
- A source covers half a cell beyond its outer centers, or on to a pole that it reaches. In that
  rim, only the edge cells are used, and nothing is blended across a pole. A source that isn't
  global reaches a pole only in its own longitudes.
- A missing cell that has a repeat's value is a valid cell in every rule here.
- The limits of 1.25 steps and a quarter of a cell may be passed by 1e-9 of a cell, so that rounding
  doesn't decide a tie.
- To allow for an inexact step, a grid's rows may pass a pole by 1% of a cell. A target's row that
  passes a pole is sampled at that pole.
- A point at the source's own pole is taken from the source's first column. So with no rotation, a
  sampled row on a pole becomes copies of its first cell, and is all missing if that one is.
- Positions are rounded to 2^-24 of a cell, and a neighbor with no weight isn't needed. So with no
  rotation, the same grid gives the same values, apart from a row on a pole, a repeated column or a
  step under 1e-5 degrees, which is still accepted.
- `--method nearest` needs only one cell, and has the same fallback as `bilinear`. The default
  fallback fills a missing cell even for a point that's barely off its center, so a mask can shrink
  by a cell.
- The nearest cell is found by distance in the source's columns and rows, and not in kilometers.
- Of two valid cells that are equally near, the one in the earlier row wins, and then the western
  one.
- The pole is named as in the CF conventions, with a `north_pole_grid_longitude` of 0.
- For `area` and `cover`, a target cell is everything within half a step of its center, cut off at
  the poles. Each place in the source counts once, for the cell that `--method nearest` needs there.
  So a seam is shared equally, and a repeated column only counts up to 360 degrees from the first.
- A target's row that passes a pole has its area around the latitude that its step gives, so it
  doesn't overlap the next row.
- Cells that merely touch don't overlap, and a target cell inside one source cell is a copy of it.
  An overlap under 2e-12 degrees thick is a touch.
- Cells under 1e-6 degrees of arc across are accepted, but rules 7 and 8 may not hold for them.
- A mean needs a valid overlap, and a cover that's at most 0.001 short of `--min-cover`. A cover
  itself is never missing.
- `--min-cover` and `--cover` are refused with any method but `area`, and `--fallback` with `area`
  or `cover`, even if it names the default.
- If `--cover` names SOURCE or TARGET, the run exits with 2 and writes nothing. That goes for a
  link, and for one pipe that's named twice. Both outputs may be /dev/null.
- Each output is replaced whole, once every cell is worked out, and the cover's goes first. So a
  failure, a signal or a kill while TARGET is being put in place leaves the new cover beside the old
  TARGET, and the run doesn't exit with 0.
- A run with `--cover` has TARGET's file to itself, by any name and from start to end. If another
  run is writing that file too, even without `--cover`, the later one says that it's busy, exits
  with 1 and changes neither file. Of two runs without `--cover`, the last to end wins.
- `--cover` reads no more blocks and adds little time. `--min-cover` doesn't affect its file, and
  `--stats` counts only TARGET's cells.
- A blend or a mean that happens to equal the marker is moved up to the next float.
- Values are treated as scalars. The components of a wind aren't turned to the new axes.
- Blocks are whole rows, and each million target cells reads again the rows that it crosses, unless
  they're cached. So a very large field takes more time than in proportion to its size.
- The source must be a regular file. If its size or modification time changes during a run, the run
  fails. A rewrite that keeps both isn't noticed, and gives a mix of the two fields.
- SIGINT, SIGTERM, SIGHUP and SIGXCPU stop a run and remove its unfinished output. Any other signal
  that ends it, or a disk or an unread pipe that stalls the cleanup for five seconds, leaves a
  hidden file beside each output file, which the next run to that file removes.
- After its cleanup, a run ends by the signal that stopped it. For SIGXCPU it instead says that the
  CPU time limit was exceeded, and exits with 152, which is what a shell shows for that signal.
- Either output may be a pipe, such as /dev/stdout. A pipe keeps whatever was written before a
  failure. If it can't be written to the end, the other output's file isn't replaced.
- The two outputs are written side by side, so if both are pipes, each needs its own reader.
