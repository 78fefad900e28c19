# Reviews

## 2027-01-07, after `--cover`

### What was tried
- About 15,000 random runs with coarse grids, round and nearly round poles, both directions and the
  least cache. Means, covers and bilinear values matched an independent model, and totals were kept.
  `--cover` always gave the bytes of the two separate runs.
- About 54,000 runs whose borders and corners just touch, and 65,000 with source cells from 2e-6 to
  1 degree, also beside the poles. None showed a false overlap, or lost 3e-7 of the total.
- About 50 command lines with odd outputs: links, other spellings of one file, pipes, descriptors,
  /dev/full, folders and long names. Also markers of 0, 1, NaN, infinity and the largest float.
- Seven signals, `nohup`, a file size limit, slow pipe readers, two runs at once, and a source
  that's cut short, touched, replaced or removed during a run.
- Sources of up to 233 million cells, and a target of 100 million. Times were within README.md's,
  and `--cover` added about 2% and no reads.

### Bugs
One was found, and it's minor.

**1. Two runs that finish together can both exit with 0, and leave one's means beside the other's
covers.** A batch job that's submitted twice, with a changed source, could do this.

```sh
python3 -c '
import struct
header = struct.pack("<8sIIddddf", b"OBLIQUE1", 2, 1, 0, 0, 4, 4, -999)
open("p", "wb").write(header + struct.pack("<2f", 1, 1))
open("q", "wb").write(header + struct.pack("<2f", 2, -999))'

for try in $(seq 500); do
  for source in p q; do
    tmp/main $source mean --cover cover --to rotated --pole 180,90 --size 1x1 --first 2,0 \
      --step 8,4 --method area --min-cover 0 &
  done
  wait
  echo $(od -An -j52 -f mean) $(od -An -j52 -f cover)
done | sort | uniq -c
```

- **Right answer:** a mean and a cover of `1 1` or `2 0.5`, or else a run that fails. README.md
  gives an exit with 0 as the sign that the files belong together, and the ticket asks for `--cover`
  so as not to get two that don't.
- **What it did:** 298 of 500 tries left `1 0.5` or `2 1`, which halves or doubles the total. Every
  run exited with 0. The runs must end at almost the same moment: with a 720x360 source and a
  360x180 target, none of 200 tries went wrong.

### For the owner to decide
README.md or NOTES.md already names each of these. Each was tried, and could hurt a user.

1. **A signal at the very end leaves the new covers beside the old TARGET.** SIGTERM just after the
   cover's file changed did so in 32 of 32 tries. The run ends by the signal, but nothing in the
   files shows that they don't match. Should they be replaced in one step?
2. **A tiny offset fills missing cells.** With no rotation, `1, missing, missing, 4` sampled a
   millionth of a cell off its centers gives `1, missing, 4, 4`, even with `--method nearest`. A
   header whose angles came from 32-bit floats can be that far off, and a coast then moves by a
   cell. `--fallback missing` avoids it. Should the default allow for so small an offset?
3. **A sampled row on the source's pole loses its values.** With no rotation and the same grid, a
   row of `missing, 2, 3, 4` at 90 degrees comes out all missing, and `1, 2, 3, 4` as `1, 1, 1, 1`.
   Should a valid cell of that row be used when the first is missing?
4. **A marker of 0 or 1 changes the covers.** With 0, a cell with no valid data has a cover of
   1.4e-45, so a test for `cover > 0` picks every cell. With 1, a full cover is 1.0000001. Should
   covers have a marker of their own, since they're never missing?
5. **A source that's rewritten in place, keeping its size and time, gives a mix of two fields** and
   exits with 0. Tools that restore the time can do that. Should the change time be checked too?
6. **Two named pipes with one reader hang the run,** as with `cat means covers`, even for four
   cells. Nothing is printed. Should README.md warn of it, and not only NOTES.md?
7. **Cells far below the 1e-6 degree limit are dropped without a warning.** A valid source with
   steps of 1e-13 gave a missing mean with `--min-cover 0`, and exited with 0. Should it be refused?

## 2027-01-07, a second look
The code is as it was for the review above, so that bug and those questions are still open.

### What was tried
- Five grids like real ones, with rows on the poles, repeated columns or angles from 32-bit floats,
  taken to targets of three batches. Values matched a formula, covers added up to the source's area,
  and the least cache on two cores gave the same cells.
- About 68,000 runs with extreme numbers: steps from 5e-324 to 360, poles a hair from a quarter
  turn, and the largest and smallest floats. None panicked, hung or left the source's range.
- Sparse sources of 20 GB, of a billion rows, and with one row of 2.4 GB. The values and the memory
  were right.
- About 60 command lines with odd numbers, repeated options, odd file names, descriptors that aren't
  open and too few open files. Also a pipe that doesn't block, and a run that's stopped and resumed.
- The time to average onto other shapes of cell: the whole sphere, zonal bands and north-south
  strips.

### Bugs
One was found. It's about time, and no value was wrong.

**1. Averaging onto tall, narrow cells under a tilted pole takes 20 minutes, where a minute and a
half would do.** A user meets it by asking for the mean along each meridian, as for a Hovmöller
diagram of a fine global field.

```sh
python3 -c '
import struct
with open("fine", "wb") as f:
    f.write(struct.pack("<8sIIddddf", b"OBLIQUE1", 14400, 7200, 0, -89.9875, .025, .025, -999))
    for row in range(7200): f.write(struct.pack("<f", row) * 14400)'

area="--to rotated --pole -162,39.25 --method area"
time tmp/main fine strips $area --size 14400x1 --first 0,0 --step 0.025,180
time tmp/main fine pieces $area --size 14400x18 --first 0,-85 --step 0.025,10
```

- **Right answer:** the first run takes no longer than the second. That one cuts the same strips
  into 18 pieces each, so it has all of the same overlaps. Its means, weighted by area, give the
  first run's to within 1e-7 of their size.
- **What it did:** the first took 1,202 seconds on four cores, and the second 95. Both read each
  block once. Even a target of 14400x7200 took only 318 seconds, and README.md warns of no slow
  shape.

The gap widens as the grids get finer, and `--to geographic` is as slow. With a strip for each of
the source's columns, the times in seconds were:

| Source | Whole strips | In 18 pieces |
|-|-|-|
| 3600x1800 | 14 | 6 |
| 7200x3600 | 112 | 27 |
| 14400x7200 | 1,202 | 95 |

### For the owner to decide
Each follows from a rule in NOTES.md. Each was tried, and could hurt a user.

1. **A rounded step leaves a line of missing cells in a global field, without a warning.** A source
   of 1080x540 valid cells with steps of 0.3333 misses the 1.01 steps that make it global. Averaged
   to 360x180 with no rotation, a whole meridian of 180 cells was missing. Under the pole
   -162,39.25, 327 means were, and 10 bilinear values. Should a source that's so nearly global be
   taken as global, or get a warning?
2. **A masked repeat of a column hides the valid original.** Some models mask their repeated
   columns. With `1, 2, 3, 4, missing` at 0, 90, 180, 270 and 360 degrees, `--method nearest` at 350
   gives the 4 that's 80 degrees away, and not the 1 that's 10 away. `bilinear` gives 4 too, and a
   10-degree cell there has a cover of 0. Without the last column, they give 1, 1.33 and 1. Should
   the valid copy be used?
