// Whole runs that overlap with another run, or with a change to their source.
import sim
import tasks
import server/scenarios {
  CommandResult, check_concurrent, read_file_bytes, run_command, write_file,
}
import /src/fixtures { at, global_grid, marker, raster_of }
import /src/grid { Grid }
import /src/main {
  cells_in, globe_file, globe_grid, make_soft_link, unrotated, with_empty_disk, with_globe,
}

const one_mean = "{unrotated} --size 1x1 --first 2,0 --step 8,4 --method area --min-cover 0"

// The sources "ones" and "two" differ in both their means and their covers under `one_mean`.
fn with_rival_sources(scene: fn()) {
  layout = Grid(2, 1, at(0.0, 0.0), at(4.0, 4.0))
  with_empty_disk(() => {
    write_file("ones", raster_of(layout, [1.0, 1.0]))
    write_file("two", raster_of(layout, [2.0, marker]))
    scene()
  })
}

test "a run that comes just after another's covers are in place doesn't mix their files"
    with scenarios {
  with_rival_sources(() => {
    (first, second) = sim.pause_at_file_operation(
      each(1..=60),
      1m,
      () => run_command("ones mean --cover cover {one_mean}"),
      _ => if read_file_bytes("cover") is not none {
        run_command("two mean --cover cover {one_mean}")
      } else {
        CommandResult {}
      },
    )

    expect first.exit_code == 0
    pair = (cells_in("mean")[0], cells_in("cover")[0])
    expect pair == (1.0, 1.0) or (pair == (2.0, 0.5) and second?.exit_code == 0)
  })
}

test "however two runs overlap, their files are as if one came after the other" with scenarios {
  with_rival_sources(() => {
    for file in each(List<Text>(), ["mean"], ["cover"], ["mean", "cover"]) {
      write_file(file, "earlier")
    }

    make_soft_link("mean")
    check_concurrent(
      "ones mean --cover cover {one_mean}",
      "two {each("mean", "soft")} --cover cover {one_mean}",
      busy: ["busy"],
    )
  })
}

test "runs with different outputs in one folder don't hold each other up" with scenarios {
  with_rival_sources(() => {
    operation = each(1..=80)
    (first, second) = sim.pause_at_file_operation(
      operation,
      1m,
      () => run_command("ones mean --cover cover {one_mean}"),
      _ => {
        start = Clock.monotonic()
        expect run_command("two other_mean --cover other_cover {one_mean}") == CommandResult {}
        expect Clock.monotonic() - start < 1s
        expect (cells_in("other_mean"), cells_in("other_cover")) == ([2.0], [0.5])
      },
    )

    if operation == 80 { expect second is none }  // So no operation was left out.
    expect first == CommandResult {}
    expect (cells_in("mean"), cells_in("cover")) == ([1.0], [1.0])
  })
}

test "a source that's rewritten in place during a run never gives a mix" with scenarios {
  with_globe(() => {
    write_file("out", "earlier")
    rewritten = raster_of(global_grid(4, 2), [7.0; 8])
    operation = each(1..=30)
    (result, rewrite) = sim.pause_at_file_operation(
      operation,
      1m,
      () => run_command("in out {unrotated} {globe_grid} --cache 32"),
      _ => {
        _ = tasks.sleep(1s)  // So that the file's modification time differs.
        write_file("in", rewritten)
      },
    )

    if operation == 30 { expect rewrite is none }  // So no operation was left out.

    written = read_file_bytes("out")
    if result.exit_code == 0 {
      expect written == globe_file() or written == rewritten
    } else {
      expect result.exit_code == 1 and result.stderr.contains("changed")
      expect written == "earlier".bytes
    }
  })
}
