// Whole runs that sample the source at each target cell's center.
import server/scenarios { CommandResult, read_file_bytes, run_command }
import /src/fixtures { at, marker, raster_of }
import /src/grid { Grid }
import /src/main {
  cells_from, expect_refusal, globe_file, globe_grid, masked_corner, unrotated, value_at,
  with_globe, with_source,
}
import /src/model { Case, target_first, target_step }

test "with no rotation, the same grid gives the same file" with scenarios {
  flags = "--method {each("bilinear", "nearest")} --fallback {each("nearest", "missing")}"
  with_globe(() => {
    expect run_command("in out {unrotated} {globe_grid} {flags} --stats")
      == CommandResult { stderr: "cells: 8, missing: 1, blocks read: 1\n" }
    expect read_file_bytes("out") == globe_file()
  })
}

test "a row that an inexact step takes past a pole keeps its data" with scenarios {
  // The second step is 0.1 as a 32-bit float has it, which puts the last row at 90.000000003.
  step = each(0.1, 0.10000000149)
  cells: List<F32> = [1.0, 2.0, 3.0, 4.0, 5.0, 5.0]
  with_source(raster_of(Grid(2, 3, at(10.0, 89.8), at(1.0, step)), cells), () => {
    expect cells_from("{unrotated} --size 2x3 --first 10,89.8 --step 1,{step}") == cells
  })
}

test "--to chooses the direction of the rotation" with scenarios {
  with_globe(() => {
    expect cells_from("--to geographic --pole -90,90 {globe_grid}")[..4] == [4.0, 1.0, 2.0, 3.0]
    expect cells_from("--to rotated --pole -90,90 {globe_grid}")[..4] == [2.0, 3.0, 4.0, 1.0]
  })
}

test "a blend follows a rotated meridian, out to the end of the source" with scenarios {
  layout = Grid(2, 2, at(0.0, 0.0), at(8.0, 8.0))
  with_source(raster_of(layout, [8.0, 40.0, 12.0, 48.0], 512.0), () => {
    expect cells_from("--to geographic --pole -162,39.25 --size 1x7 --first 18,52.75 --step 2,2")
      == [9.0, 10.0, 11.0, 12.0, 12.0, 12.0, 512.0]
  })
}

test "nearest copies a geographic source's cells onto a rotated grid" with scenarios {
  cells: List<F32> = [2.0, 3.0, 8.0, 9.0, 10.0, 11.0, 12.0, 13.0, 14.0]
  with_source(raster_of(Grid(3, 3, at(20.0, 40.0), at(10.0, 10.0)), cells, 512.0), () => {
    target = "--size 3x2 --first 2,0 --step 5,8"
    expect cells_from("--to rotated --pole -162,39.25 {target} --method nearest") == cells[3..]
  })
}

test "the pole may be at any of its limits" with scenarios {
  with_globe(() => {
    // Each of these turns the globe upside down, about its axis through longitude 0.
    cells = cells_from("--to geographic --pole {each(-360, 0, 360)},-90 {globe_grid}")
    expect cells == [40.0, 30.0, marker, 10.0, 4.0, 3.0, 2.0, 1.0]
  })
}

test "bilinear blends across the dateline, and nearest doesn't blend" with scenarios {
  with_globe(() => {
    expect value_at("180,0") == 13.75
    expect value_at("-180,0") == 13.75
    expect value_at("170,10", "--method nearest") == 40.0
  })
}

test "--fallback chooses what a missing neighbor gives" with scenarios {
  with_globe(() => {
    expect value_at("-30,40") == 30.0
    expect value_at("-30,30") == 2.0  // Two valid cells are equally near.
    expect value_at("-30,40", "--fallback missing") == marker
  })
}

test "a missing cell only affects the points that need it" with scenarios {
  with_source(masked_corner(), () => {
    expect cells_from("{unrotated} --size 3x2 --first 0,2 --step 2,2")
      == [10.0, 8.0, 10.0, 10.0, 11.0, 12.0]
  })
}

test "in the source's rim, the fallback still reaches less than one cell" with scenarios {
  cells: List<F32> = [marker, 2.0, 3.0, 4.0]
  with_source(raster_of(Grid(2, 2, at(0.0, 0.0), at(1.0, 1.0)), cells), () => {
    method = "--method {each("bilinear", "nearest")}"

    // The nearest valid cell is 1.05 cells from these points.
    expect value_at("-0.45,0.05", method) == marker
    expect value_at("0.05,-0.45", method) == marker

    // It's 0.96 from these.
    expect value_at("-0.45,0.15", method) == 3.0
    expect value_at("0.15,-0.45", method) == 2.0
  })
}

test "any command line gives the model's file" (case: Case, extra_budget: u8) with scenarios {
  arguments = [
    "in out {case.rotation_options()} --size 15x9",
    "--first {target_first.0},{target_first.1} --step {target_step.0},{target_step.1}",
    "--method {case.method.name} --fallback {case.fallback.name}",
    "--cache {64 + Int(extra_budget)} --stats",
  ]

  with_source(case.source_file(), () => {
    result = run_command(arguments.join(" "))
    expect result.exit_code == 0

    missing = case.expect_target(read_file_bytes("out") else panic("the run succeeded"))
    expect result.stderr.starts_with("cells: 135, missing: {missing}, ")
  })
}

test "--cache sets the size of the blocks that are read" with scenarios {
  layout = Grid(1024, 16, at(0.0, 0.0), at(0.25, 1.0))  // Each row takes 4K.
  first_column = "in out {unrotated} --size 1x16 --first 0,0 --step 1,1 --stats"
  with_source(raster_of(layout, List.filled(1024 * 16, F32(1.0))), () => {
    for (budget, reads) in [("8K", 16), ("16383", 16), ("16K", 8), ("64K", 2), ("1000T", 1)] {
      expect run_command("{first_column} --cache {budget}")
        == CommandResult { stderr: "cells: 16, missing: 0, blocks read: {reads}\n" }
    }

    expect_refusal("{first_column} --cache 8191", 2, "which take 8192 bytes")
  })
}
