# Notes

## Rules that must always hold
1. Rotating a cell center and rotating it back returns it to within 1e-9 degrees of arc.
2. Every row is in the block that the block index names, and that block's range covers it.
3. A wrapped column is always between zero and the width minus one, so the dateline leaves no seam.
4. A missing value never enters a blend or a mean. Where `bilinear` or `nearest` needs one, the
   result is the nearest valid cell, or is missing.
5. A mean is never outside the range of the valid cells that it overlaps. So a constant field stays
   exactly constant, and rain is never negative.
6. Averaging neither makes nor loses rain. When the target's cells cover the source once, with
   `--min-cover 0`, the sum of value × cover × area over the valid results is the source's own total
   of value × area, to within 0.01% of that total taken without signs.
7. A global source with no missing cell, that reaches both poles, never gives a missing result.
8. Every written cover is from 0 to 1, whatever the marker.
9. `--cover` changes no bit of TARGET, and its file has the very bytes that `--method cover` gives.
10. With every method, the cached blocks never take more than the byte budget, and the budget never
    changes a bit of either output.
11. No run changes its source file, and one that fails leaves no partial output file.
12. When overlapping runs with the same TARGET and FILE all exit with 0, the two files belong
    together.

## Other rules

### Where a source ends
- Only a global source has its last column blended with its first. Beyond the outer centers of a
  source, only its edge cells are used, so nothing is blended across a pole.
- A source that isn't global reaches a pole only in its own longitudes.
- A value doesn't pass along a chain of repeats. A missing cell only looks 360 degrees to each side,
  at what the file holds there, so a valid cell that's 720 degrees away isn't used.
- The limits of 1.25 steps and a quarter of a cell may be passed by 1e-9 of a cell, so that rounding
  doesn't decide a tie.
- To allow for an inexact step, a grid's rows may pass a pole by 1% of a cell. Such a row of the
  target is sampled at the pole, but has its area around the latitude that its step gives, so it
  doesn't overlap the next row.
- The pole is named with a `north_pole_grid_longitude` of 0, in the terms of the CF conventions.

### Sampling
- A point at the source's own pole is taken from the source's first column. So with no rotation, a
  sampled row on a pole becomes copies of its first cell, and is all missing if that one is.
- Positions are rounded to 2^-24 of a cell, and a neighbor with no weight isn't needed. So with no
  rotation, the same grid gives the same values, apart from a row on a pole, a repeated column or a
  step under 1e-5 degrees.
- `--method nearest` needs only one cell. Under either method, the default fallback fills a missing
  cell even for a point that's barely off its center, so a mask can shrink by a cell.
- The nearest cell is found by distance in the source's columns and rows, and not in kilometers. Of
  two valid cells that are equally near, the one in the earlier row wins, and then the western one.

### Averaging
- A target cell is everything within half a step of its center, cut off at the poles. Each place in
  the source counts for the cell that `--method nearest` needs there. So a global source's last and
  first columns share the gap between them equally, and a repeated column only counts up to 360
  degrees from the first.
- Cells that merely touch don't overlap, and a target cell inside one source cell is a copy of it.
- Cells under 1e-6 degrees of arc across are accepted, but rules 5 and 6 may not hold for them.

### Values and options
- A blend or a mean that happens to equal the marker is moved up to the next float.
- An option that the method doesn't have is refused, even if it names the default.

### Reading
- Blocks are whole rows, and each million target cells reads again the rows that it crosses, unless
  they're cached.
- The source must be a regular file. If its size or modification time changes during a run, the run
  fails. A rewrite that keeps both isn't noticed, and gives a mix of the two fields.

### Saving and stopping
- If any two of SOURCE, TARGET and `--cover` name one file or pipe, even by a link, the run exits
  with 2 and writes nothing. But both outputs may be /dev/null.
- Each output file is replaced whole, once every cell is worked out. A failure, a signal or a kill
  after the cover's is in place can leave it beside the old TARGET. A pipe keeps whatever was
  written before a failure, and if it can't be written to the end, the other output's file isn't
  replaced.
- A run with `--cover` has TARGET's file to itself, by any name and from start to end. If another
  run is writing that file too, even without `--cover`, the later one says that it's busy, exits
  with 1 and changes neither file. Of two runs without `--cover`, the last to end wins.
- SIGINT, SIGTERM, SIGHUP and SIGXCPU stop a run, which removes its unfinished output and then ends
  by that signal. For SIGXCPU it instead says that the CPU time limit was exceeded, and exits with
  152, as a shell would show. Any other signal that ends a run, or a disk or an unread pipe that
  stalls the cleanup for five seconds, leaves a hidden file beside each output file, which the next
  run to that file removes.
