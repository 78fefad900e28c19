# Oblique Grid Reprojector

`oblique` converts a raster from rotated-pole coordinates to ordinary longitude and latitude, or
back. It rotates each target cell's center into the source, and samples the source there. Source
rows are read in blocks on demand, so neither raster has to fit in memory.

## Running it
Build it with `stet release -o out/oblique`. This example writes a small field on the rotated pole
of EURO-CORDEX, converts it, and prints the result.

```sh
python3 -c '
import struct
header = struct.pack("<8sIIddddf", b"OBLIQUE1", 3, 3, -1, -1, 1, 1, -999)
open("rotated.obq", "wb").write(header + struct.pack("<9f", 1, 2, 3, 4, 5, 6, 7, 8, -999))'

out/oblique rotated.obq plain.obq --to geographic --pole -162,39.25 \
  --size 3x1 --first 18,50.75 --step 1.5,1

od -An -j52 -f plain.obq    # 5  6  -999
```

The first value is the source's middle cell. The second lies beside the missing cell, so it's a copy
of the nearest valid one. The third is outside the source.

| Option | Meaning |
|-|-|
| `--to geographic`, `--to rotated` | The target's coordinates. The source is in the other kind. |
| `--pole LON,LAT` | The rotated north pole, as CF's `grid_north_pole_longitude` and `grid_north_pole_latitude`. `180,90` is no rotation. |
| `--size WIDTHxHEIGHT` | The target's columns and rows. |
| `--first LON,LAT` | The center of the target's first cell, in degrees. |
| `--step LON,LAT` | From one center to the next. For rows from north to south, make LAT negative. |
| `--method bilinear` (default), `--method nearest` | How to sample the source. |
| `--fallback nearest` (default), `--fallback missing` | If a needed cell is missing, copy the nearest valid cell that's less than one cell away, or always mark the result missing. |
| `--cache BYTES` | The most bytes of source blocks to keep, 64M by default. It has to hold two rows. |
| `--stats` | Print the counts of cells, missing cells and block reads on standard error. |

It exits with 1 if a file can't be read or written, and with 2 for a mistake in the command line.
A run uses about 100 MB besides the cache. A global field of 100 million cells takes about half a
minute on four cores.

## The file layout
Everything is little-endian. The file doesn't say which coordinates it's in.

| Offset | Type | Field |
|-|-|-|
| 0 | 8 bytes | `OBLIQUE1` |
| 8 | 2 × u32 | width and height, each from 1 to 1,000,000,000 |
| 16 | 2 × f64 | longitude and latitude of the first cell's center |
| 32 | 2 × f64 | longitude step, which is positive, and latitude step |
| 48 | f32 | the marker for a missing value, which may be NaN |
| 52 | f32 each | the cells, row by row |

## What's proved, and what's tested
Proved:
- Each row is in the range of the block that the block index names, and of no other block.
- A wrapped column is from zero to the width minus one, and a whole number of turns from where it
  was. Every cell that's chosen for sampling is inside the source.
- A cell is read as missing exactly when it's the marker, a NaN or an infinity.
- If one of the four cells around a point is missing, sampling blends nothing. It gives an exact copy
  of the nearest valid one of them, or gives a missing result, just as `--fallback` says.
- The blocks in the cache never add up to more than the budget. A block that's being read is extra.
- A rotation matrix and then its inverse return a direction to within 1e-12 along each axis. This
  relies on the matrix being orthonormal, which is checked on every run.

Only tested:
- The whole round trip, from degrees to degrees, returns a cell center to within **1e-9 degrees of
  arc**. The sines and arctangents in it aren't proved.
- Finding the right four cells, fetching them through the cache, the bilinear weights and writing
  the result. Whole runs are compared with a slow, independent model, under many budgets.
- Damaged files and wrong options are refused. After a failure, a kill or a power loss, the target
  file is the old one or the complete new one, and the source is never the target.
