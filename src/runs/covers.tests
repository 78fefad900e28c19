// Whole runs that write covers, alone or beside their means.
import server/scenarios { CommandResult, read_file_bytes, run_command, write_file }
import /src/fixtures { at, marker, raster_of }
import /src/grid { Grid }
import /src/main {
  cells_from, cells_in, coast, coast_means, unrotated, with_empty_disk, with_source,
}
import /src/model { Case }

// A result on the grid of `coast_means`.
fn coast_raster(missing: F32, cells: [F32]) -> List<u8> {
  raster_of(Grid(4, 1, at(5.0, 0.0), at(8.0, 4.0)), cells, missing)
}

test "--cover replaces its file with every cell's cover, whatever --min-cover is" with scenarios {
  with_source(coast(512.0), () => {
    write_file("cover", "from an earlier run\n")
    expect cells_from("--to geographic {coast_means} --min-cover 0.5 --cover cover")
      == [12.0, 11.0, 512.0, 512.0]
    expect cells_in("cover") == [0.625, 0.875, 0.125, 0.0]
  })
}

test "with --cover, --stats counts only the target's missing cells" with scenarios {
  with_source(coast(0.0), () => {
    expect run_command("in out --to rotated {coast_means} --cover cover --stats")
      == CommandResult { stderr: "cells: 4, missing: 4, blocks read: 1\n" }
    expect read_file_bytes("out") == coast_raster(0.0, [0.0; 4])
    expect read_file_bytes("cover") == coast_raster(2.0, [0.625, 0.875, 0.125, 0.0])
  })
}

test "--cover works under a tilted pole, with two rows of cache" with scenarios {
  with_source(raster_of(Grid(3, 1, at(0.0, 0.0), at(2.0, 15.0)), [10.0, marker, 14.0]), () => {
    target = "--to geographic --pole -162,39.25 --size 1x1 --first 20,40 --step 120,60"
    expect cells_from("{target} --method area --min-cover 0 --cover cover --cache 24") == [12.0]
    expect cells_in("cover") == [F32.from_bits(0x3c3a1c74)]
  })
}

test "one run with --cover gives the files of two without it" (case: Case, extra_budget: u8)
    with scenarios {
  place = "{case.rotation_options()} --size 5x3 --first -170,-60 --step 70,55"
  means = "{place} --method area --min-cover 0.6 --cache {64 + Int(extra_budget)} --stats"
  with_source(case.source_file(), () => {
    expect run_command("in covers_alone {place} --method cover") == CommandResult {}
    alone = run_command("in means_alone {means}")
    expect alone.exit_code == 0

    expect run_command("in means {means} --cover covers") == alone
    expect read_file_bytes("means") == read_file_bytes("means_alone")
    expect read_file_bytes("covers") == read_file_bytes("covers_alone")
  })
}

test "a marker that a cover could equal doesn't change the covers" with scenarios {
  missing = each(F32(0.0), 0.5, 1.0)
  with_source(raster_of(Grid(2, 1, at(0.0, 0.0), at(4.0, 4.0)), [8.0, missing], missing), () => {
    _ = cells_from("{unrotated} --size 2x1 --first 2,0 --step 8,4 --method cover")
    expect read_file_bytes("out")
      == raster_of(Grid(2, 1, at(2.0, 0.0), at(8.0, 4.0)), [0.5, 0.0], 2.0)
    expect cells_from("{unrotated} --size 1x1 --first 0,0 --step 4,4 --method cover") == [1.0]
  })
}

test "with any marker, the covers are the same, and none reads as missing" (drawn: F32, eighths: i8)
    with scenarios {
  with_empty_disk(() => {
    for missing in [drawn, F32(eighths % 10) / 8.0, -0.0, 1.0, F32.nan()] {
      if missing == 8.0 or missing == 13.0 or missing == 15.0 { continue }  // The coast has these.

      write_file("in", coast(missing))
      _ = cells_from("--to rotated {coast_means} --cover cover")
      expect read_file_bytes("out") == coast_raster(missing, [missing; 4])

      covers_marker: F32 = if 0.0 <= missing <= 1.0 { 2.0 } else { missing }
      expect read_file_bytes("cover") == coast_raster(covers_marker, [0.625, 0.875, 0.125, 0.0])
    }
  })
}
