// Whole runs where a source ends or repeats itself: at its seam, at a pole and past 360 degrees.
import server/scenarios { write_file }
import /src/fixtures { Few, at, marker, raster_of }
import /src/grid { Grid }
import /src/main { cells_from, unrotated, value_at, with_empty_disk, with_source }
import /src/model
import /src/sphere { Point }

type Hundredths = Int where -50 <= it <= 25

// One row of 8, 10 and 12.
fn three_columns(first: Point, step: Point) -> List<u8> {
  raster_of(Grid(3, 1, first, step), [8.0, 10.0, 12.0])
}

test "a regional source ends half a cell past its outer centers" with scenarios {
  with_source(raster_of(Grid(2, 1, at(4.0, 0.0), at(4.0, 4.0)), [8.0, 12.0], 512.0), () => {
    expect cells_from("--to rotated --pole 180,90 --size 7x1 --first 0,0 --step 2,4")
      == [512.0, 8.0, 8.0, 10.0, 12.0, 12.0, 512.0]
  })
}

test "a gap of up to 1.25 steps is a seam, and a wider one is outside the source" with scenarios {
  with_source(three_columns(at(0.0, 0.0), at(112.0, 4.0)), () => {
    expect cells_from("{unrotated} --size 1x1 --first 292,0 --step 40,4 --method area") == [10.0]
    expect cells_from("{unrotated} --size 3x1 --first 258,0 --step 34,4") == [11.0, 10.0, 9.0]
  })

  with_source(three_columns(at(0.0, 0.0), at(108.0, 4.0)), () => {
    expect cells_from("{unrotated} --size 1x1 --first 288,0 --step 72,4 --method cover") == [0.5]
  })
}

test "an edge row reaches a pole that's a quarter of a cell away, or else ends" with scenarios {
  with_source(three_columns(at(0.0, 40.0), at(120.0, 80.0)), () => {
    expect cells_from("{unrotated} --size 1x3 --first 0,84 --step 4,3 --method nearest")
      == [8.0, 8.0, 8.0]
  })

  with_source(three_columns(at(0.0, 40.0), at(120.0, 60.0)), () => {
    expect cells_from("{unrotated} --size 1x5 --first 0,68 --step 4,5 --method nearest")
      == [8.0, marker, marker, marker, marker]
  })
}

test "beside a pole, the source covers just what the nearest method finds" with scenarios {
  with_empty_disk(() => {
    // The source's cell is 100 degrees high, and ends 0.5, 1.5, 2.5, 25 or 25.5 short of the pole.
    rings = "{unrotated} --size 1x50 --first 0,65.25 --step 360,0.5"
    for (center, cover) in [(39.5, 1), (38.5, 1), (37.5, 1), (15.0, 1), (14.5, 0)] {
      write_file("in", raster_of(Grid(1, 1, at(0.0, center), at(360.0, 100.0)), [1.0]))
      nearest = cells_from("{rings} --method nearest")
      expect cells_from("{rings} --method area") == nearest
      expect cells_from("{rings} --method cover") == List.filled(50, F32(cover))
    }
  })
}

test "a rounded step leaves no holes in a global field" with scenarios {
  layout = Grid(1080, 540, at(-179.83335, -89.83335), at(0.3333, 0.3333))
  with_source(raster_of(layout, List.filled(1080 * 540, F32(7.0))), () => {
    for target in [
      "--size 1x180 --first 179.5,-89.5 --method area",
      "--size 360x1 --first -179.5,90",
    ] {
      expect cells_from("--to rotated --pole 180,90 --step 1,1 {target}").all(cell => cell == 7.0)
    }
  })
}

// Each edge of the source is up to a quarter of a cell short, or else past where it should be.
test "a global source that reaches both poles never gives a missing result" (
  size: (Few, Few),
  short: (Hundredths, Hundredths, Hundredths),
  pole: (model.PoleLongitude, model.PoleLatitude),
  is_southward: Bool,
) with scenarios {
  (width, height) = (size.0 + 1, size.1 + 1)
  (east, start, end) = (F64(short.0) / 100.0, F64(short.1) / 100.0, F64(short.2) / 100.0)
  north = if is_southward { -1.0 } else { 1.0 }
  step = at(360.0 / (F64(width) + east), north * 180.0 / (F64(height) + start + end))
  layout = Grid(width, height, at(-170.0, (0.5 + start) * step.latitude - north * 90.0), step)
  with_source(raster_of(layout, List.filled(width * height, F32(1.0))), () => {
    for rotation in [unrotated, "--to rotated --pole {pole.0},{pole.1}"] {
      for method in ["bilinear", "nearest", "nearest --fallback missing", "area", "cover"] {
        target = "--size 24x13 --first 0,-90 --step 15,15 --method {method}"
        expect cells_from("{rotation} {target}").all(cell => cell == 1.0)
      }
    }
  })
}

test "a place that the source repeats counts once" with scenarios {
  with_source(raster_of(Grid(4, 1, at(0.0, 0.0), at(120.0, 60.0)), [8.0, 10.0, 12.0, 8.0]), () => {
    target = "--size 2x1 --first 30,0 --step 240,60"
    expect cells_from("--to rotated --pole 180,90 {target} --method area") == [9.25, 10.25]
  })
}

test "a masked repeat of a column doesn't hide the valid one" with scenarios {
  cells: List<F32> = [1.0, 2.0, 3.0, 4.0, marker]
  with_source(raster_of(Grid(5, 1, at(0.0, 0.0), at(90.0, 10.0)), cells), () => {
    expect value_at("350,0", "--method nearest --fallback {each("nearest", "missing")}") == 1.0
    expect cells_from("{unrotated} --size 1x1 --first 350,0 --step 10,10 --method cover") == [1.0]
  })
}

test "a missing cell has its repeat's value in a blend and in a mean" with scenarios {
  layout = Grid(4, 1, at(0.0, 0.0), at(120.0, 4.0))
  with_source(raster_of(layout, [8.0, 10.0, 12.0, marker]), () => {
    expect cells_from("{unrotated} --size 4x1 --first 240,0 --step 30,4 --fallback missing")
      == [12.0, 11.0, 10.0, 9.0]
  })

  with_source(raster_of(layout, [marker, 10.0, 12.0, 8.0]), () => {
    expect cells_from("{unrotated} --size 1x1 --first 60,0 --step 60,4 --method area") == [9.0]
  })
}

test "a value doesn't pass along a chain of repeats" with scenarios {
  cells: List<F32> = [512.0, 10.0, 12.0, 512.0, 10.0, 12.0, 8.0]
  with_source(raster_of(Grid(7, 1, at(0.0, 0.0), at(120.0, 4.0)), cells, 512.0), () => {
    target = "--to rotated --pole 180,90 --size 3x1 --first 0,0 --step 120,4"
    expect cells_from("{target} --method nearest --fallback missing") == [512.0, 10.0, 12.0]
  })
}
