# Notes

## Open questions about the spec
- **When does a missing neighbor give the nearest valid cell, and when a missing result?** The spec
  allows both. By default the result is the nearest valid cell if that's less than one cell away,
  and is missing otherwise, so data never spreads far into a masked area. `--fallback missing`
  always marks it missing. Both methods follow this rule, but `--method nearest` needs only one
  cell. The default fills a missing cell even for a point that's barely off its center, so a mask
  can shrink by a cell. The alternative is to fill only within half a cell of a valid center.
- **Nearest by which distance?** It's counted in the source's columns and rows, and not in
  kilometers. The two differ where cells are far from square, as they are near the source's poles.
- **What is the stated tolerance?** The spec gives no number. It's 1e-9 degrees of arc, or about
  0.1 mm. It's a distance on the sphere, because longitude means nothing at a pole.
- **Which convention names the pole?** That of the CF conventions, with the rotated grid's north
  pole and a `north_pole_grid_longitude` of 0. GRIB names the south pole instead.
- **Which column stands for the source's own pole?** The first. So with no rotation, a row on a pole
  becomes copies of its first cell, and is all missing if that one is. The alternative is the first
  valid cell of that row, or to keep each longitude when the pole isn't tilted.
- **Must very large fields take time in proportion to their size?** They don't. Blocks are whole
  rows, and each million target cells reads again the rows that it crosses, unless they're cached.
  At 86400x43200, a tilted pole is about 12 times slower than none. The alternative is to cache
  tiles, where the spec asks for row blocks.
- **Should a step under 1e-5 degrees, about a meter, be refused?** It's accepted. There the
  rotation's rounding can move a point off a cell's center, so even with no rotation, values may
  change slightly and missing cells may be filled.
- **Must a source that's rewritten with its size and modification time kept be noticed?** It isn't,
  and the result mixes the two fields. The alternative is to compare its change time too, which
  would also fail a run whose source is just renamed or has its permissions changed.

## Rules that must always hold
1. Rotating a cell center and rotating it back returns it to within 1e-9 degrees of arc.
2. Every row is in the block that the block index names, and that block's range covers it.
3. A wrapped column is always between zero and the width minus one, so the dateline leaves no seam.
4. A missing value is never blended into my results. I get the nearest valid cell, or a missing one.
5. The cached blocks never take more than my byte budget, and the budget never changes my results.
6. A run that fails leaves no partial output, and no run changes my source file.

## Other rules
- A source is global if the gap from its last column around to its first is at most 1.01 steps. Only
  then are those two columns blended. A source may repeat columns past 360 degrees.
- A source covers half a cell beyond its outer centers. In that rim, only the edge cells are used,
  and nothing is blended across a pole. Anything farther out is missing.
- To allow for an inexact step, a grid's rows may pass a pole by 1% of a cell, and a source whose
  edge is that near to a pole covers it. A target's row that passes a pole is sampled at that pole.
- A point at the source's own pole is taken from the source's first column.
- Positions are rounded to 2^-24 of a cell, and a neighbor with no weight isn't needed. So with no
  rotation, the same grid gives the same values, apart from a row on a pole, a repeated column or a
  step under 1e-5 degrees.
- Of two valid cells that are equally near, the one in the earlier row wins, and then the western
  one.
- The target has the source's marker. A blend that happens to equal it is moved up to the next
  float.
- Values are treated as scalars. The components of a wind aren't turned to the new axes.
- The source must be a regular file. If its size or modification time changes during a run, the run
  fails.
- SIGINT, SIGTERM, SIGHUP and SIGXCPU stop a run and remove its unfinished output. Any other signal
  that ends it, or a disk that stalls the cleanup for five seconds, leaves a hidden file beside the
  target, which the next run to that target removes.
- The target may be a pipe, such as /dev/stdout. A pipe keeps whatever was written before a failure.
