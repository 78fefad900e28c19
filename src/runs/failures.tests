// Whole runs that are killed, lose power or meet a failing disk.
import server/scenarios {
  CommandResult, check_all_or_nothing, main_host, read_file_bytes, run_command, write_file,
}
import /src/main { coast_means, expect_refusal, globe_grid, with_globe }

test "after a kill, a power loss or a disk failure, the target is old or new" with scenarios {
  with_globe(() => {
    write_file("out", "earlier")
    check_all_or_nothing("in out --to rotated --pole -162,39.25 {globe_grid} --cache 32")
  })
}

test "after a kill or a power loss, each of two outputs is old or new" with scenarios {
  with_globe(() => {
    write_file("out", "earlier")
    write_file("cover", "earlier")
    command = "in out --to rotated {coast_means} --cover cover"
    check_all_or_nothing(command, ignored_files: [each("out", "cover")])
  })
}

test "if either output can't be opened, the other is left as it was" with scenarios {
  with_globe(() => {
    write_file("folder/file", "")
    (bad, message) = each(("absent/file", "no such file or folder"), ("folder", "it's a folder"))
    expect_refusal("in out --to rotated {coast_means} --cover {bad}", 1, message)
    expect_refusal("in {bad} --to rotated {coast_means} --cover out", 1, message)
  })
}

test "whenever the disk fails, each output is old or new, and a new target has its cover"
    with scenarios {
  with_globe(() => {
    options = "--to rotated {coast_means}"
    expect run_command("in new_out {options} --cover new_cover") == CommandResult {}
    write_file("out", "earlier")
    write_file("cover", "earlier")

    change = each(0..=20)
    main_host().edit_disk(disk => { disk.failing_changes = [change] })
    result = run_command("in out {options} --cover cover")
    if change == 20 { expect result.exit_code == 0 }  // So no change was left out.

    is_target_new = read_file_bytes("out") == read_file_bytes("new_out")
    is_cover_new = read_file_bytes("cover") == read_file_bytes("new_cover")
    expect is_target_new or (read_file_bytes("out") == "earlier".bytes and result.exit_code == 1)
    expect is_cover_new or (read_file_bytes("cover") == "earlier".bytes and not is_target_new)
  })
}
