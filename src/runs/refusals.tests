// Whole runs that are refused, and so change no file.
import file_details
import server/scenarios { main_host, read_file_bytes, run_command, write_file }
import /src/main {
  coast_means, expect_refusal, globe_file, globe_grid, make_soft_link, masked_corner, unrotated,
  with_globe, with_source,
}

// Makes the links "soft" and "hard".
fn make_both_links(file: Path) {
  make_soft_link(file)
  main_host().edit_disk(disk => {
    with Fs, Disk, FileInfo, FileControl = edit disk { file_details.make_hard_link(file, "hard") }
  })
}

test "a mistake in the command line exits with 2" with scenarios {
  with_globe(() => {
    with_grid = "in out --to rotated {globe_grid}"
    expect_refusal(with_grid, 2, "--pole")
    expect_refusal("{with_grid} --pole 0,91", 2, "a latitude from -90 to 90")
    expect_refusal("{with_grid} --pole 0,-91", 2, "a latitude from -90 to 90")
    expect_refusal("{with_grid} --pole 361,0", 2, "a longitude from -360 to 360")
    expect_refusal("{with_grid} --pole -361,0", 2, "a longitude from -360 to 360")
    expect_refusal("{with_grid} --pole 10", 2, "a longitude and a latitude")
    expect_refusal("{with_grid} --pole nan,0", 2, "a longitude and a latitude")
    expect_refusal("{with_grid} --pole 0,0 --cache lots", 2, "a number of bytes")
    expect_refusal("{with_grid} --pole 0,0 --cache 31", 2, "which take 32 bytes")

    with_pole = "in out {unrotated} --first 0,0"
    expect_refusal("{with_pole} --size 0x1 --step 1,1", 2, "two counts")
    expect_refusal("{with_pole} --size 4 --step 1,1", 2, "two counts")
    expect_refusal("{with_pole} --size 1x1 --step 0,1", 2, "the longitude step must be above 0")
    expect_refusal("{with_pole} --size 1x92 --step 1,1", 2, "every row's latitude")
    expect_refusal("in ./in {unrotated} {globe_grid}", 2, "TARGET is the same file as SOURCE")
    expect_refusal("in out --to rotated {coast_means} --cover ./in", 2, "--cover is the same file")
  })
}

test "a run that needs just one cell still checks its budget and its files" with scenarios {
  with_source(masked_corner(), () => {
    one_cell = "--to rotated --pole 180,90 --size 1x1 --first 2,2 --step 2,2"
    expect_refusal("in out {one_cell} --cache 15", 2, "which take 16 bytes")
    expect_refusal("in ./in {one_cell}", 2, "TARGET is the same file as SOURCE")
    write_file("in", masked_corner()[..64])
    expect_refusal("in out {one_cell}", 1, "its header calls for 68 bytes, but it has 64")
  })
}

test "a wrong share, or an option that the method doesn't have, exits with 2" with scenarios {
  with_globe(() => {
    command = "in out {unrotated} {globe_grid}"
    for share in ["1.5", "1.0001", "-0.1", "nan", "inf", "half", "50%"] {
      expect_refusal("{command} --method area --min-cover {share}", 2, "--min-cover")
    }

    for method in ["", "--method bilinear", "--method nearest", "--method cover"] {
      expect_refusal("{command} {method} --min-cover 1", 2, "--min-cover is only for")
      expect_refusal("{command} {method} --cover cover", 2, "--cover is only for --method area")
      expect read_file_bytes("cover") is none
    }

    for method in ["area", "cover"] {
      for fallback in ["nearest", "missing"] {
        expect_refusal(
          "{command} --method {method} --fallback {fallback}",
          2,
          "--fallback is only for",
        )
      }
    }
  })
}

test "a target that's a link to the source is refused" with scenarios {
  with_globe(() => {
    make_both_links("in")
    files = each("in soft", "soft in", "in hard", "soft hard")
    expect_refusal("{files} {unrotated} {globe_grid}", 2, "TARGET is the same file as SOURCE")
  })
}

test "a cover that's a link to the source is refused" with scenarios {
  with_globe(() => {
    make_both_links("in")
    (source, cover) = each(("in", "soft"), ("soft", "in"), ("in", "hard"), ("soft", "hard"))
    command = "{source} out --to rotated {coast_means} --cover {cover}"
    expect_refusal(command, 2, "--cover is the same file as SOURCE")
  })
}

test "a cover that's the target is refused" with scenarios {
  with_globe(() => {
    write_file("out", "earlier")
    make_both_links("out")
    (target, cover) = each(("out", "out"), ("out", "soft"), ("soft", "out"), ("out", "hard"))
    command = "in {target} --to rotated {coast_means} --cover {cover}"
    expect_refusal(command, 2, "--cover is the same file as TARGET")
  })
}

test "a cover that would become the target, which doesn't exist yet, is refused" with scenarios {
  with_globe(() => {
    make_soft_link("out")
    (target, cover) = each(("out", "out"), ("out", "./out"), ("out", "soft"), ("soft", "out"))
    result = run_command("in {target} --to rotated {coast_means} --cover {cover}")
    expect result.exit_code == 2 and result.stderr.contains("--cover is the same file as TARGET")
    expect read_file_bytes("out") is none
  })
}

test "a source that's absent or damaged exits with 1" with scenarios {
  with_globe(() => {
    rest = "out {unrotated} {globe_grid}"
    expect_refusal("absent {rest}", 1, "no such file or folder")
    write_file("folder/file", "")
    expect_refusal("folder {rest}", 1, "it must be a regular file")
    write_file("in", globe_file()[..80])
    expect_refusal("in {rest}", 1, "its header calls for 84 bytes, but it has 80")
    write_file("in", globe_file()[..51])
    expect_refusal("in {rest}", 1, "it ends inside its header")
    write_file("in", concat([globe_file()[..8], [0; 4], globe_file()[12..]]))
    expect_refusal("in {rest}", 1, "its width and height must be")
    write_file("in", concat([globe_file()[..32], [0; 8], globe_file()[40..]]))
    expect_refusal("in {rest}", 1, "the longitude step must be above 0")
    write_file("in", "")
    expect_refusal("in {rest}", 1, "it isn't a raster")
  })
}
