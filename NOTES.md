# Notes

## Open questions about the spec
- **When does a missing neighbor give the nearest valid cell, and when a missing result?** The spec
  allows both. By default the result is the nearest valid cell if that's less than one cell away, and
  is missing otherwise, so data never spreads far into a masked area. `--fallback missing` always
  marks it missing. Both methods follow this rule.
- **Nearest by which distance?** It's counted in the source's columns and rows, and not in
  kilometers. The two differ where cells are far from square, as they are near the source's poles.
- **What is the stated tolerance?** The spec gives no number. It's 1e-9 degrees of arc, or about
  0.1 mm. It's a distance on the sphere, because longitude means nothing at a pole.
- **Which convention names the pole?** That of the CF conventions, with the rotated grid's north pole
  and a `north_pole_grid_longitude` of 0. GRIB names the south pole instead.

## Rules that must always hold
1. Rotating a cell center and rotating it back returns it to within 1e-9 degrees of arc.
2. Every row is in the block that the block index names, and that block's range covers it.
3. A wrapped column is always between zero and the width minus one, so the dateline leaves no seam.
4. A missing value is never blended into my results. I get the nearest valid cell, or a missing one.
5. The cached blocks never take more than my byte budget, and the budget never changes my results.
6. A run that fails leaves no partial output, and no run changes my source file.
