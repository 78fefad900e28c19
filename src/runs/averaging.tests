// Whole runs that average the source over each target cell.
import server/scenarios { read_file_bytes, run_command }
import /src/fixtures { Few, at, marker, raster_of }
import /src/grid { Grid }
import /src/main { cells_from, globe_file, globe_grid, unrotated, with_globe, with_source }
import /src/model { Case }

table CellSize | degrees: (F64, F64) {
  small        | (9.1, 8.3)
  large        | (70.3, 55.7)
  ring         | (360.0, 7.1)
  wedge        | (6.7, 180.0)
}

// Returns the means that have any cover, and then the covers.
fn means_and_covers(case: Case, target: Str) -> (List<F32>, List<F32>) {
  options = "{case.rotation_options()} {target}"
  (
    cells_from("{options} --method area --min-cover 0 --cache 64"),
    cells_from("{options} --method cover"),
  )
}

fn expect_model_average(case: Case, center: (F64, F64), step: (F64, F64)) {
  expected = case.averaged(center, step)
  with_source(case.source_file(), () => {
    target = "--size 1x1 --first {center.0},{center.1} --step {step.0},{step.1}"
    (means, covers) = means_and_covers(case, target)
    expect F64(covers[0]).is_near(expected.area, 1e-4)
    if covers[0] == 0.0 {
      expect means[0].bits() == case.marker_value().bits()
    } else {
      // The model's values are under 256.
      expect (F64(means[0]) * F64(covers[0])).is_near(expected.total, 256.0 * 1e-4)
    }
  })
}

test "a mean is weighted by area on the sphere, and needs only two rows of cache" with scenarios {
  with_source(raster_of(Grid(2, 2, at(0.0, 0.0), at(20.0, 60.0)), [8.0, 10.0, 0.0, 48.0]), () => {
    target = "--size 1x1 --first 10,30 --step 40,120"
    expect cells_from("{unrotated} {target} --method area --cache 16") == [14.0]
  })
}

test "--min-cover is the cover that a mean needs, which --method cover writes" with scenarios {
  cells: List<F32> = [8.0, 12.0, marker, 3.0, 40.0]
  with_source(raster_of(Grid(5, 1, at(0.0, 0.0), at(4.0, 4.0)), cells), () => {
    row = "{unrotated} --size 4x1 --step 8,4"
    means = "{row} --first 2,0 --method area"
    expect cells_from(means) == [10.0, marker, marker, marker]
    expect cells_from("{means} --min-cover {each("0", "0.5", "0.501")}")
      == [10.0, 3.0, 40.0, marker]
    expect cells_from("{means} --min-cover {each("0.5011", "1")}") == [10.0, marker, marker, marker]
    expect cells_from("{row} --first 5,0 --method cover") == [0.625, 0.875, 0.125, 0.0]

    expect run_command("in out {means} --stats").stderr == "cells: 4, missing: 3, blocks read: 1\n"
    expect run_command("in out {row} --first 2,9 --method cover --stats").stderr
      == "cells: 4, missing: 0, blocks read: 0\n"
  })
}

test "a target cell may contain the source's pole, or be the whole sphere" with scenarios {
  tilted = "--to geographic --pole -162,39.25 --size 1x1"
  with_globe(() => {
    whole = "{tilted} --first 0,0 --step 360,180"
    expect cells_from("{whole} --method area --min-cover 0.875") == [90.0 / 7.0]
    expect cells_from("{whole} --method cover") == [0.875]
  })

  cells: List<F32> = [marker, 40.0, marker, 3.0, 3.0, 3.0]
  with_source(raster_of(Grid(3, 2, at(0.0, 0.0), at(120.0, 60.0)), cells), () => {
    expect cells_from("{tilted} --first 200,40 --step 120,20 --method area") == [3.0]
  })
}

test "with no rotation, averaging onto the same grid gives the same file" with scenarios {
  with_globe(() => {
    _ = cells_from("{unrotated} {globe_grid} --method area --min-cover {each(0, 1)}")
    expect read_file_bytes("out") == globe_file()
  })
}

test "a mean that equals the marker is moved up, but a cover isn't" with scenarios {
  with_source(raster_of(Grid(2, 1, at(0.0, 0.0), at(2.0, 2.0)), [-1.0, 1.0], 0.0), () => {
    target = "{unrotated} --size 2x1 --first 1,0 --step 4,2"
    expect cells_from("{target} --method area") == [F32.from_bits(1), 0.0]
    expect cells_from("{target} --method cover") == [1.0, 0.0]
  })
}

test "any target cell has the model's mean and cover" (
  case: Case,
  longitude: model.PoleLongitude,
  latitude: model.PoleLatitude,
  size: CellSize,
) with scenarios {
  expect_model_average(case, (F64(longitude) + 0.123, F64(latitude)), size.degrees)
}

test "a cell that ends at its own pole and contains the source's has the model's mean and cover"
    with scenarios {
  var cells: [u8; 48] = [0; 48]
  cells[43] = 218
  cells[44] = 102
  case = Case {
    region: :globe,
    cells,
    marker: :huge,
    to: :geographic,
    pole_longitude: 0,
    pole_latitude: -86,
    method: :nearest,
    fallback: :nearest,
  }

  expect_model_average(case, (0.123, -90.0), CellSize.small.degrees)
}

test "averaging neither makes nor loses rain" (case: Case, width: Few, height: Few) with scenarios {
  step = at(360.0 / F64(width), 180.0 / F64(height))

  // The first and last rows are centered on the poles, and so are half as high.
  target = "--size {width}x{height + 1} --first 0,90 --step {step.longitude},-{step.latitude}"
  with_source(case.source_file(), () => {
    (means, covers) = means_and_covers(case, target)
    var total = 0.0
    for index, cover in covers {
      [north, south] = [-0.5, 0.5].map(half => {
        ((F64(index / width) + half) * step.latitude).clamp(0.0, 180.0).to_radians().cos()
      }) else panic("a cell has two sides")

      area = step.longitude.to_radians() * (north - south)
      if cover > 0.0 { total += F64(means[index]) * F64(cover) * area }
    }

    expected = case.whole_source().total
    expect total.is_near(expected, 1e-6 * expected)
  })
}
