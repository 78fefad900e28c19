// These tests run the real main on a simulated machine.
import file_details
import sim
import tasks
import server/scenarios {
  CommandResult, check_all_or_nothing, check_concurrent, main_host, read_file_bytes, run_command,
  write_file,
}
import ./fixtures { Few, at, global_grid, marker, raster_of }
import ./grid { Grid }
import ./model { Case, target_first, target_step }
import ./sphere { Point }

// The whole globe in four columns and two rows, with one missing cell.
fn globe_file() -> List<u8> {
  cells: List<F32> = [1.0, 2.0, 3.0, 4.0, 10.0, marker, 30.0, 40.0]
  raster_of(global_grid(4, 2), cells)
}

const unrotated = "--to geographic --pole 180,90"
const globe_grid = "--size 4x2 --first -135,-45 --step 90,90"

fn with_empty_disk(scene: fn()) { scenarios.run(main, autostart: false, scene) }

// The disk starts with these bytes in the file "in".
fn with_source(source: [u8], scene: fn()) {
  with_empty_disk(() => {
    write_file("in", source)
    scene()
  })
}

fn with_globe(scene: fn()) { with_source(globe_file(), scene) }

// Reprojects "in" to "out", and returns the cells that were written.
fn cells_from(arguments: Str) -> List<F32> {
  expect run_command("in out {arguments}") == CommandResult {}
  cells_in("out")
}

fn cells_in(file: Str) -> List<F32> {
  bytes = read_file_bytes(file) else panic("the run succeeded")
  bytes[52..].chunks(4).map(cell => F32.from_bits(cell.le32(0) else panic("a cell is cut off")))
}

// With no rotation, both directions have to give the same value.
fn value_at(place: Str, flags: Str = "") -> F32 {
  rest = "--pole 180,90 --size 1x1 --first {place} --step 1,1 {flags}"
  cells = cells_from("--to geographic {rest}")
  expect cells_from("--to rotated {rest}") == cells
  cells[0]
}

test "with no rotation, the same grid gives the same file" with scenarios {
  flags = "--method {each("bilinear", "nearest")} --fallback {each("nearest", "missing")}"
  with_globe(() => {
    expect run_command("in out {unrotated} {globe_grid} {flags} --stats")
      == CommandResult { stderr: "cells: 8, missing: 1, blocks read: 1\n" }
    expect read_file_bytes("out") == globe_file()
  })
}

test "a row that an inexact step takes past a pole keeps its data" with scenarios {
  // The second step is 0.1 as a 32-bit float has it, which puts the last row at 90.000000003.
  step = each(0.1, 0.10000000149)
  cells: List<F32> = [1.0, 2.0, 3.0, 4.0, 5.0, 5.0]
  with_source(raster_of(Grid(2, 3, at(10.0, 89.8), at(1.0, step)), cells), () => {
    expect cells_from("{unrotated} --size 2x3 --first 10,89.8 --step 1,{step}") == cells
  })
}

test "--to chooses the direction of the rotation" with scenarios {
  with_globe(() => {
    expect cells_from("--to geographic --pole -90,90 {globe_grid}")[..4] == [4.0, 1.0, 2.0, 3.0]
    expect cells_from("--to rotated --pole -90,90 {globe_grid}")[..4] == [2.0, 3.0, 4.0, 1.0]
  })
}

test "the pole may be at any of its limits" with scenarios {
  with_globe(() => {
    // Each of these turns the globe upside down, about its axis through longitude 0.
    cells = cells_from("--to geographic --pole {each(-360, 0, 360)},-90 {globe_grid}")
    expect cells == [40.0, 30.0, marker, 10.0, 4.0, 3.0, 2.0, 1.0]
  })
}

test "bilinear blends across the dateline, and nearest doesn't blend" with scenarios {
  with_globe(() => {
    expect value_at("180,0") == 13.75
    expect value_at("-180,0") == 13.75
    expect value_at("170,10", "--method nearest") == 40.0
  })
}

test "--fallback chooses what a missing neighbor gives" with scenarios {
  with_globe(() => {
    expect value_at("-30,40") == 30.0
    expect value_at("-30,30") == 2.0  // Two valid cells are equally near.
    expect value_at("-30,40", "--fallback missing") == marker
  })
}

test "in the source's rim, the fallback still reaches less than one cell" with scenarios {
  cells: List<F32> = [marker, 2.0, 3.0, 4.0]
  with_source(raster_of(Grid(2, 2, at(0.0, 0.0), at(1.0, 1.0)), cells), () => {
    method = "--method {each("bilinear", "nearest")}"

    // The nearest valid cell is 1.05 cells from these points.
    expect value_at("-0.45,0.05", method) == marker
    expect value_at("0.05,-0.45", method) == marker

    // It's 0.96 from these.
    expect value_at("-0.45,0.15", method) == 3.0
    expect value_at("0.15,-0.45", method) == 2.0
  })
}

test "a mean is weighted by area on the sphere, and needs only two rows of cache" with scenarios {
  with_source(raster_of(Grid(2, 2, at(0.0, 0.0), at(20.0, 60.0)), [8.0, 10.0, 0.0, 48.0]), () => {
    target = "--size 1x1 --first 10,30 --step 40,120"
    expect cells_from("{unrotated} {target} --method area --cache 16") == [14.0]
  })
}

test "a place that the source repeats counts once" with scenarios {
  with_source(raster_of(Grid(4, 1, at(0.0, 0.0), at(120.0, 60.0)), [8.0, 10.0, 12.0, 8.0]), () => {
    target = "--size 2x1 --first 30,0 --step 240,60"
    expect cells_from("--to rotated --pole 180,90 {target} --method area") == [9.25, 10.25]
  })
}

test "a masked repeat of a column doesn't hide the valid one" with scenarios {
  cells: List<F32> = [1.0, 2.0, 3.0, 4.0, marker]
  with_source(raster_of(Grid(5, 1, at(0.0, 0.0), at(90.0, 10.0)), cells), () => {
    expect value_at("350,0", "--method nearest --fallback {each("nearest", "missing")}") == 1.0
    expect cells_from("{unrotated} --size 1x1 --first 350,0 --step 10,10 --method cover") == [1.0]
  })
}

test "a missing cell has its repeat's value in a blend and in a mean" with scenarios {
  layout = Grid(4, 1, at(0.0, 0.0), at(120.0, 4.0))
  with_source(raster_of(layout, [8.0, 10.0, 12.0, marker]), () => {
    expect cells_from("{unrotated} --size 4x1 --first 240,0 --step 30,4 --fallback missing")
      == [12.0, 11.0, 10.0, 9.0]
  })

  with_source(raster_of(layout, [marker, 10.0, 12.0, 8.0]), () => {
    expect cells_from("{unrotated} --size 1x1 --first 60,0 --step 60,4 --method area") == [9.0]
  })
}

test "--min-cover is the cover that a mean needs, which --method cover writes" with scenarios {
  cells: List<F32> = [8.0, 12.0, marker, 3.0, 40.0]
  with_source(raster_of(Grid(5, 1, at(0.0, 0.0), at(4.0, 4.0)), cells), () => {
    row = "{unrotated} --size 4x1 --step 8,4"
    means = "{row} --first 2,0 --method area"
    expect cells_from(means) == [10.0, marker, marker, marker]
    expect cells_from("{means} --min-cover {each("0", "0.5", "0.501")}")
      == [10.0, 3.0, 40.0, marker]
    expect cells_from("{means} --min-cover {each("0.5011", "1")}") == [10.0, marker, marker, marker]
    expect cells_from("{row} --first 5,0 --method cover") == [0.625, 0.875, 0.125, 0.0]

    expect run_command("in out {means} --stats").stderr == "cells: 4, missing: 3, blocks read: 1\n"
    expect run_command("in out {row} --first 2,9 --method cover --stats").stderr
      == "cells: 4, missing: 0, blocks read: 0\n"
  })
}

test "a target cell may contain the source's pole, or be the whole sphere" with scenarios {
  tilted = "--to geographic --pole -162,39.25 --size 1x1"
  with_globe(() => {
    whole = "{tilted} --first 0,0 --step 360,180"
    expect cells_from("{whole} --method area --min-cover 0.875") == [90.0 / 7.0]
    expect cells_from("{whole} --method cover") == [0.875]
  })

  cells: List<F32> = [marker, 40.0, marker, 3.0, 3.0, 3.0]
  with_source(raster_of(Grid(3, 2, at(0.0, 0.0), at(120.0, 60.0)), cells), () => {
    expect cells_from("{tilted} --first 200,40 --step 120,20 --method area") == [3.0]
  })
}

test "a rounded step leaves no holes in a global field" with scenarios {
  layout = Grid(1080, 540, at(-179.83335, -89.83335), at(0.3333, 0.3333))
  with_source(raster_of(layout, List.filled(1080 * 540, F32(7.0))), () => {
    for target in [
      "--size 1x180 --first 179.5,-89.5 --method area",
      "--size 360x1 --first -179.5,90",
    ] {
      expect cells_from("--to rotated --pole 180,90 --step 1,1 {target}").all(cell => cell == 7.0)
    }
  })
}

// One row of 8, 10 and 12.
fn three_columns(first: Point, step: Point) -> List<u8> {
  raster_of(Grid(3, 1, first, step), [8.0, 10.0, 12.0])
}

test "a gap of up to 1.25 steps is a seam, and a wider one is outside the source" with scenarios {
  with_source(three_columns(at(0.0, 0.0), at(112.0, 4.0)), () => {
    expect cells_from("{unrotated} --size 1x1 --first 292,0 --step 40,4 --method area") == [10.0]
    expect cells_from("{unrotated} --size 3x1 --first 258,0 --step 34,4") == [11.0, 10.0, 9.0]
  })

  with_source(three_columns(at(0.0, 0.0), at(108.0, 4.0)), () => {
    expect cells_from("{unrotated} --size 1x1 --first 288,0 --step 72,4 --method cover") == [0.5]
  })
}

test "an edge row reaches a pole that's a quarter of a cell away, or else ends" with scenarios {
  with_source(three_columns(at(0.0, 40.0), at(120.0, 80.0)), () => {
    expect cells_from("{unrotated} --size 1x3 --first 0,84 --step 4,3 --method nearest")
      == [8.0, 8.0, 8.0]
  })

  with_source(three_columns(at(0.0, 40.0), at(120.0, 60.0)), () => {
    expect cells_from("{unrotated} --size 1x5 --first 0,68 --step 4,5 --method nearest")
      == [8.0, marker, marker, marker, marker]
  })
}

test "beside a pole, the source covers just what the nearest method finds" with scenarios {
  with_empty_disk(() => {
    // The source's cell is 100 degrees high, and ends 0.5, 1.5, 2.5, 25 or 25.5 short of the pole.
    rings = "{unrotated} --size 1x50 --first 0,65.25 --step 360,0.5"
    for (center, cover) in [(39.5, 1), (38.5, 1), (37.5, 1), (15.0, 1), (14.5, 0)] {
      write_file("in", raster_of(Grid(1, 1, at(0.0, center), at(360.0, 100.0)), [1.0]))
      nearest = cells_from("{rings} --method nearest")
      expect cells_from("{rings} --method area") == nearest
      expect cells_from("{rings} --method cover") == List.filled(50, F32(cover))
    }
  })
}

type Hundredths = Int where -50 <= it <= 25

// Each edge of the source is up to a quarter of a cell short, or else past where it should be.
test "a global source that reaches both poles never gives a missing result" (
  size: (Few, Few),
  short: (Hundredths, Hundredths, Hundredths),
  pole: (model.PoleLongitude, model.PoleLatitude),
  is_southward: Bool,
) with scenarios {
  (width, height) = (size.0 + 1, size.1 + 1)
  (east, start, end) = (F64(short.0) / 100.0, F64(short.1) / 100.0, F64(short.2) / 100.0)
  north = if is_southward { -1.0 } else { 1.0 }
  step = at(360.0 / (F64(width) + east), north * 180.0 / (F64(height) + start + end))
  layout = Grid(width, height, at(-170.0, (0.5 + start) * step.latitude - north * 90.0), step)
  with_source(raster_of(layout, List.filled(width * height, F32(1.0))), () => {
    for rotation in [unrotated, "--to rotated --pole {pole.0},{pole.1}"] {
      for method in ["bilinear", "nearest", "nearest --fallback missing", "area", "cover"] {
        target = "--size 24x13 --first 0,-90 --step 15,15 --method {method}"
        expect cells_from("{rotation} {target}").all(cell => cell == 1.0)
      }
    }
  })
}

test "with no rotation, averaging onto the same grid gives the same file" with scenarios {
  with_globe(() => {
    _ = cells_from("{unrotated} {globe_grid} --method area --min-cover {each(0, 1)}")
    expect read_file_bytes("out") == globe_file()
  })
}

test "a mean that equals the marker is moved up, but a cover isn't" with scenarios {
  with_source(raster_of(Grid(2, 1, at(0.0, 0.0), at(2.0, 2.0)), [-1.0, 1.0], 0.0), () => {
    target = "{unrotated} --size 2x1 --first 1,0 --step 4,2"
    expect cells_from("{target} --method area") == [F32.from_bits(1), 0.0]
    expect cells_from("{target} --method cover") == [1.0, 0.0]
  })
}

test "a marker that a cover could equal doesn't change the covers" with scenarios {
  missing = each(F32(0.0), 0.5, 1.0)
  with_source(raster_of(Grid(2, 1, at(0.0, 0.0), at(4.0, 4.0)), [8.0, missing], missing), () => {
    _ = cells_from("{unrotated} --size 2x1 --first 2,0 --step 8,4 --method cover")
    expect read_file_bytes("out")
      == raster_of(Grid(2, 1, at(2.0, 0.0), at(8.0, 4.0)), [0.5, 0.0], 2.0)
    expect cells_from("{unrotated} --size 1x1 --first 0,0 --step 4,4 --method cover") == [1.0]
  })
}

// One row with a gap in it. `missing` is both its marker and the cell in that gap.
fn coast(missing: F32) -> List<u8> {
  raster_of(Grid(5, 1, at(0.0, 0.0), at(4.0, 4.0)), [8.0, 13.0, missing, 8.0, 15.0], missing)
}

const coast_means = "--pole 180,90 --size 4x1 --first 5,0 --step 8,4 --method area"

// A result on the grid of `coast_means`.
fn coast_raster(missing: F32, cells: [F32]) -> List<u8> {
  raster_of(Grid(4, 1, at(5.0, 0.0), at(8.0, 4.0)), cells, missing)
}

test "--cover replaces its file with every cell's cover, whatever --min-cover is" with scenarios {
  with_source(coast(512.0), () => {
    write_file("cover", "from an earlier run\n")
    expect cells_from("--to geographic {coast_means} --min-cover 0.5 --cover cover")
      == [12.0, 11.0, 512.0, 512.0]
    expect cells_in("cover") == [0.625, 0.875, 0.125, 0.0]
  })
}

test "with --cover, --stats counts only the target's missing cells" with scenarios {
  with_source(coast(0.0), () => {
    expect run_command("in out --to rotated {coast_means} --cover cover --stats")
      == CommandResult { stderr: "cells: 4, missing: 4, blocks read: 1\n" }
    expect read_file_bytes("out") == coast_raster(0.0, [0.0; 4])
    expect read_file_bytes("cover") == coast_raster(2.0, [0.625, 0.875, 0.125, 0.0])
  })
}

test "with any marker, the covers are the same, and none reads as missing" (drawn: F32, eighths: i8)
    with scenarios {
  with_empty_disk(() => {
    for missing in [drawn, F32(eighths % 10) / 8.0, -0.0, 1.0, F32.nan()] {
      if missing == 8.0 or missing == 13.0 or missing == 15.0 { continue }  // The coast has these.

      write_file("in", coast(missing))
      _ = cells_from("--to rotated {coast_means} --cover cover")
      expect read_file_bytes("out") == coast_raster(missing, [missing; 4])

      covers_marker: F32 = if 0.0 <= missing <= 1.0 { 2.0 } else { missing }
      expect read_file_bytes("cover") == coast_raster(covers_marker, [0.625, 0.875, 0.125, 0.0])
    }
  })
}

test "--cover works under a tilted pole, with two rows of cache" with scenarios {
  with_source(raster_of(Grid(3, 1, at(0.0, 0.0), at(2.0, 15.0)), [10.0, marker, 14.0]), () => {
    target = "--to geographic --pole -162,39.25 --size 1x1 --first 20,40 --step 120,60"
    expect cells_from("{target} --method area --min-cover 0 --cover cover --cache 24") == [12.0]
    expect cells_in("cover") == [F32.from_bits(0x3c3a1c74)]
  })
}

test "one run with --cover gives the files of two without it" (case: Case, extra_budget: u8)
    with scenarios {
  place = "{case.rotation_options()} --size 5x3 --first -170,-60 --step 70,55"
  means = "{place} --method area --min-cover 0.6 --cache {64 + Int(extra_budget)} --stats"
  with_source(case.source_file(), () => {
    expect run_command("in covers_alone {place} --method cover") == CommandResult {}
    alone = run_command("in means_alone {means}")
    expect alone.exit_code == 0

    expect run_command("in means {means} --cover covers") == alone
    expect read_file_bytes("means") == read_file_bytes("means_alone")
    expect read_file_bytes("covers") == read_file_bytes("covers_alone")
  })
}

test "any command line gives the model's file" (case: Case, extra_budget: u8) with scenarios {
  arguments = [
    "in out {case.rotation_options()} --size 15x9",
    "--first {target_first.0},{target_first.1} --step {target_step.0},{target_step.1}",
    "--method {case.method.name} --fallback {case.fallback.name}",
    "--cache {64 + Int(extra_budget)} --stats",
  ]

  with_source(case.source_file(), () => {
    result = run_command(arguments.join(" "))
    expect result.exit_code == 0

    missing = case.expect_target(read_file_bytes("out") else panic("the run succeeded"))
    expect result.stderr.starts_with("cells: 135, missing: {missing}, ")
  })
}

// Returns the means that have any cover, and then the covers.
fn means_and_covers(case: Case, target: Str) -> (List<F32>, List<F32>) {
  options = "{case.rotation_options()} {target}"
  (
    cells_from("{options} --method area --min-cover 0 --cache 64"),
    cells_from("{options} --method cover"),
  )
}

table CellSize | degrees: (F64, F64) {
  small        | (9.1, 8.3)
  large        | (70.3, 55.7)
  ring         | (360.0, 7.1)
  wedge        | (6.7, 180.0)
}

test "any target cell has the model's mean and cover" (
  case: Case,
  longitude: model.PoleLongitude,
  latitude: model.PoleLatitude,
  size: CellSize,
) with scenarios {
  expect_model_average(case, (F64(longitude) + 0.123, F64(latitude)), size.degrees)
}

test "a cell that ends at its own pole and contains the source's has the model's mean and cover"
    with scenarios {
  var cells: [u8; 48] = [0; 48]
  cells[43] = 218
  cells[44] = 102
  case = Case {
    region: :globe,
    cells,
    marker: :huge,
    to: :geographic,
    pole_longitude: 0,
    pole_latitude: -86,
    method: :nearest,
    fallback: :nearest,
  }

  expect_model_average(case, (0.123, -90.0), CellSize.small.degrees)
}

fn expect_model_average(case: Case, center: (F64, F64), step: (F64, F64)) {
  expected = case.averaged(center, step)
  with_source(case.source_file(), () => {
    target = "--size 1x1 --first {center.0},{center.1} --step {step.0},{step.1}"
    (means, covers) = means_and_covers(case, target)
    expect F64(covers[0]).is_near(expected.area, 1e-4)
    if covers[0] == 0.0 {
      expect means[0].bits() == case.marker_value().bits()
    } else {
      // The model's values are under 256.
      expect (F64(means[0]) * F64(covers[0])).is_near(expected.total, 256.0 * 1e-4)
    }
  })
}

test "averaging neither makes nor loses rain" (case: Case, width: Few, height: Few) with scenarios {
  step = at(360.0 / F64(width), 180.0 / F64(height))

  // The first and last rows are centered on the poles, and so are half as high.
  target = "--size {width}x{height + 1} --first 0,90 --step {step.longitude},-{step.latitude}"
  with_source(case.source_file(), () => {
    (means, covers) = means_and_covers(case, target)
    var total = 0.0
    for index, cover in covers {
      [north, south] = [-0.5, 0.5].map(half => {
        ((F64(index / width) + half) * step.latitude).clamp(0.0, 180.0).to_radians().cos()
      }) else panic("a cell has two sides")

      area = step.longitude.to_radians() * (north - south)
      if cover > 0.0 { total += F64(means[index]) * F64(cover) * area }
    }

    expected = case.whole_source().total
    expect total.is_near(expected, 1e-6 * expected)
  })
}

test "--cache sets the size of the blocks that are read" with scenarios {
  layout = Grid(1024, 16, at(0.0, 0.0), at(0.25, 1.0))  // Each row takes 4K.
  first_column = "in out {unrotated} --size 1x16 --first 0,0 --step 1,1 --stats"
  with_source(raster_of(layout, List.filled(1024 * 16, F32(1.0))), () => {
    for (budget, reads) in [("8K", 16), ("16383", 16), ("16K", 8), ("64K", 2), ("1000T", 1)] {
      expect run_command("{first_column} --cache {budget}")
        == CommandResult { stderr: "cells: 16, missing: 0, blocks read: {reads}\n" }
    }

    expect_refusal("{first_column} --cache 8191", 2, "which take 8192 bytes")
  })
}

// Expects the command to fail with this message, and to leave both files as they were.
fn expect_refusal(arguments: Str, exit_code: u8, message: Str) {
  source = read_file_bytes("in")
  write_file("out", "earlier")
  result = run_command(arguments)
  expect result.exit_code == exit_code
  expect result.stderr.contains(message)
  expect read_file_bytes("in") == source
  expect read_file_bytes("out") == "earlier".bytes
}

test "a mistake in the command line exits with 2" with scenarios {
  with_globe(() => {
    with_grid = "in out --to rotated {globe_grid}"
    expect_refusal(with_grid, 2, "--pole")
    expect_refusal("{with_grid} --pole 0,91", 2, "a latitude from -90 to 90")
    expect_refusal("{with_grid} --pole 0,-91", 2, "a latitude from -90 to 90")
    expect_refusal("{with_grid} --pole 361,0", 2, "a longitude from -360 to 360")
    expect_refusal("{with_grid} --pole -361,0", 2, "a longitude from -360 to 360")
    expect_refusal("{with_grid} --pole 10", 2, "a longitude and a latitude")
    expect_refusal("{with_grid} --pole nan,0", 2, "a longitude and a latitude")
    expect_refusal("{with_grid} --pole 0,0 --cache lots", 2, "a number of bytes")
    expect_refusal("{with_grid} --pole 0,0 --cache 31", 2, "which take 32 bytes")

    with_pole = "in out {unrotated} --first 0,0"
    expect_refusal("{with_pole} --size 0x1 --step 1,1", 2, "two counts")
    expect_refusal("{with_pole} --size 4 --step 1,1", 2, "two counts")
    expect_refusal("{with_pole} --size 1x1 --step 0,1", 2, "the longitude step must be above 0")
    expect_refusal("{with_pole} --size 1x92 --step 1,1", 2, "every row's latitude")
    expect_refusal("in ./in {unrotated} {globe_grid}", 2, "TARGET is the same file as SOURCE")
    expect_refusal("in out --to rotated {coast_means} --cover ./in", 2, "--cover is the same file")
  })
}

test "a wrong share, or an option that the method doesn't have, exits with 2" with scenarios {
  with_globe(() => {
    command = "in out {unrotated} {globe_grid}"
    for share in ["1.5", "1.0001", "-0.1", "nan", "inf", "half", "50%"] {
      expect_refusal("{command} --method area --min-cover {share}", 2, "--min-cover")
    }

    for method in ["", "--method bilinear", "--method nearest", "--method cover"] {
      expect_refusal("{command} {method} --min-cover 1", 2, "--min-cover is only for")
      expect_refusal("{command} {method} --cover cover", 2, "--cover is only for --method area")
      expect read_file_bytes("cover") is none
    }

    for method in ["area", "cover"] {
      for fallback in ["nearest", "missing"] {
        expect_refusal(
          "{command} --method {method} --fallback {fallback}",
          2,
          "--fallback is only for",
        )
      }
    }
  })
}

// Makes a symbolic link named "soft". The file needn't exist.
fn make_soft_link(file: Path) {
  main_host().edit_disk(disk => {
    with Fs, Disk, FileInfo, FileControl = edit disk { file_details.make_symlink(file, "soft") }
  })
}

// Makes the links "soft" and "hard".
fn make_both_links(file: Path) {
  make_soft_link(file)
  main_host().edit_disk(disk => {
    with Fs, Disk, FileInfo, FileControl = edit disk { file_details.make_hard_link(file, "hard") }
  })
}

test "a target that's a link to the source is refused" with scenarios {
  with_globe(() => {
    make_both_links("in")
    files = each("in soft", "soft in", "in hard", "soft hard")
    expect_refusal("{files} {unrotated} {globe_grid}", 2, "TARGET is the same file as SOURCE")
  })
}

test "a cover that's a link to the source is refused" with scenarios {
  with_globe(() => {
    make_both_links("in")
    (source, cover) = each(("in", "soft"), ("soft", "in"), ("in", "hard"), ("soft", "hard"))
    command = "{source} out --to rotated {coast_means} --cover {cover}"
    expect_refusal(command, 2, "--cover is the same file as SOURCE")
  })
}

test "a cover that's the target is refused" with scenarios {
  with_globe(() => {
    write_file("out", "earlier")
    make_both_links("out")
    (target, cover) = each(("out", "out"), ("out", "soft"), ("soft", "out"), ("out", "hard"))
    command = "in {target} --to rotated {coast_means} --cover {cover}"
    expect_refusal(command, 2, "--cover is the same file as TARGET")
  })
}

test "a cover that would become the target, which doesn't exist yet, is refused" with scenarios {
  with_globe(() => {
    make_soft_link("out")
    (target, cover) = each(("out", "out"), ("out", "./out"), ("out", "soft"), ("soft", "out"))
    result = run_command("in {target} --to rotated {coast_means} --cover {cover}")
    expect result.exit_code == 2 and result.stderr.contains("--cover is the same file as TARGET")
    expect read_file_bytes("out") is none
  })
}

test "a source that's absent or damaged exits with 1" with scenarios {
  with_globe(() => {
    rest = "out {unrotated} {globe_grid}"
    expect_refusal("absent {rest}", 1, "no such file or folder")
    write_file("folder/file", "")
    expect_refusal("folder {rest}", 1, "it must be a regular file")
    write_file("in", globe_file()[..80])
    expect_refusal("in {rest}", 1, "its header calls for 84 bytes, but it has 80")
    write_file("in", globe_file()[..51])
    expect_refusal("in {rest}", 1, "it ends inside its header")
    write_file("in", concat([globe_file()[..8], [0; 4], globe_file()[12..]]))
    expect_refusal("in {rest}", 1, "its width and height must be")
    write_file("in", concat([globe_file()[..32], [0; 8], globe_file()[40..]]))
    expect_refusal("in {rest}", 1, "the longitude step must be above 0")
    write_file("in", "")
    expect_refusal("in {rest}", 1, "it isn't a raster")
  })
}

test "after a kill, a power loss or a disk failure, the target is old or new" with scenarios {
  with_globe(() => {
    write_file("out", "earlier")
    check_all_or_nothing("in out --to rotated --pole -162,39.25 {globe_grid} --cache 32")
  })
}

test "after a kill or a power loss, each of two outputs is old or new" with scenarios {
  with_globe(() => {
    write_file("out", "earlier")
    write_file("cover", "earlier")
    command = "in out --to rotated {coast_means} --cover cover"
    check_all_or_nothing(command, ignored_files: [each("out", "cover")])
  })
}

test "if either output can't be opened, the other is left as it was" with scenarios {
  with_globe(() => {
    write_file("folder/file", "")
    (bad, message) = each(("absent/file", "no such file or folder"), ("folder", "it's a folder"))
    expect_refusal("in out --to rotated {coast_means} --cover {bad}", 1, message)
    expect_refusal("in {bad} --to rotated {coast_means} --cover out", 1, message)
  })
}

test "whenever the disk fails, each output is old or new, and a new target has its cover"
    with scenarios {
  with_globe(() => {
    options = "--to rotated {coast_means}"
    expect run_command("in new_out {options} --cover new_cover") == CommandResult {}
    write_file("out", "earlier")
    write_file("cover", "earlier")

    change = each(0..=20)
    main_host().edit_disk(disk => { disk.failing_changes = [change] })
    result = run_command("in out {options} --cover cover")
    if change == 20 { expect result.exit_code == 0 }  // So no change was left out.

    is_target_new = read_file_bytes("out") == read_file_bytes("new_out")
    is_cover_new = read_file_bytes("cover") == read_file_bytes("new_cover")
    expect is_target_new or (read_file_bytes("out") == "earlier".bytes and result.exit_code == 1)
    expect is_cover_new or (read_file_bytes("cover") == "earlier".bytes and not is_target_new)
  })
}

// The sources "ones" and "two" differ in both their means and their covers under `one_mean`.
fn with_rival_sources(scene: fn()) {
  layout = Grid(2, 1, at(0.0, 0.0), at(4.0, 4.0))
  with_empty_disk(() => {
    write_file("ones", raster_of(layout, [1.0, 1.0]))
    write_file("two", raster_of(layout, [2.0, marker]))
    scene()
  })
}

const one_mean = "{unrotated} --size 1x1 --first 2,0 --step 8,4 --method area --min-cover 0"

test "a run that comes just after another's covers are in place doesn't mix their files"
    with scenarios {
  with_rival_sources(() => {
    (first, second) = sim.pause_at_file_operation(
      each(1..=60),
      1m,
      () => run_command("ones mean --cover cover {one_mean}"),
      _ => if read_file_bytes("cover") is not none {
        run_command("two mean --cover cover {one_mean}")
      } else {
        CommandResult {}
      },
    )

    expect first.exit_code == 0
    pair = (cells_in("mean")[0], cells_in("cover")[0])
    expect pair == (1.0, 1.0) or (pair == (2.0, 0.5) and second?.exit_code == 0)
  })
}

test "however two runs overlap, their files are as if one came after the other" with scenarios {
  with_rival_sources(() => {
    for file in each(List<Text>(), ["mean"], ["cover"], ["mean", "cover"]) {
      write_file(file, "earlier")
    }

    make_soft_link("mean")
    check_concurrent(
      "ones mean --cover cover {one_mean}",
      "two {each("mean", "soft")} --cover cover {one_mean}",
      busy: ["busy"],
    )
  })
}

test "runs with different outputs in one folder don't hold each other up" with scenarios {
  with_rival_sources(() => {
    operation = each(1..=80)
    (first, second) = sim.pause_at_file_operation(
      operation,
      1m,
      () => run_command("ones mean --cover cover {one_mean}"),
      _ => {
        start = Clock.monotonic()
        expect run_command("two other_mean --cover other_cover {one_mean}") == CommandResult {}
        expect Clock.monotonic() - start < 1s
        expect (cells_in("other_mean"), cells_in("other_cover")) == ([2.0], [0.5])
      },
    )

    if operation == 80 { expect second is none }  // So no operation was left out.
    expect first == CommandResult {}
    expect (cells_in("mean"), cells_in("cover")) == ([1.0], [1.0])
  })
}

test "a source that's rewritten in place during a run never gives a mix" with scenarios {
  with_globe(() => {
    write_file("out", "earlier")
    rewritten = raster_of(global_grid(4, 2), [7.0; 8])
    operation = each(1..=30)
    (result, rewrite) = sim.pause_at_file_operation(
      operation,
      1m,
      () => run_command("in out {unrotated} {globe_grid} --cache 32"),
      _ => {
        _ = tasks.sleep(1s)  // So that the file's modification time differs.
        write_file("in", rewritten)
      },
    )

    if operation == 30 { expect rewrite is none }  // So no operation was left out.

    written = read_file_bytes("out")
    if result.exit_code == 0 {
      expect written == globe_file() or written == rewritten
    } else {
      expect result.exit_code == 1 and result.stderr.contains("changed")
      expect written == "earlier".bytes
    }
  })
}
