// Helpers for the tests in runs/, which run the real main on a simulated machine.
import file_details
import server/scenarios { CommandResult, main_host, read_file_bytes, run_command, write_file }
import ./fixtures { at, global_grid, marker, raster_of }
import ./grid { Grid }

pub const unrotated = "--to geographic --pole 180,90"
pub const globe_grid = "--size 4x2 --first -135,-45 --step 90,90"

// The whole globe in four columns and two rows, with one missing cell.
pub fn globe_file() -> List<u8> {
  cells: List<F32> = [1.0, 2.0, 3.0, 4.0, 10.0, marker, 30.0, 40.0]
  raster_of(global_grid(4, 2), cells)
}

// Two columns and two rows, whose first cell is missing.
pub fn masked_corner() -> List<u8> {
  raster_of(Grid(2, 2, at(0.0, 0.0), at(4.0, 4.0)), [512.0, 8.0, 10.0, 12.0], 512.0)
}

// One row with a gap in it. `missing` is both its marker and the cell in that gap.
pub fn coast(missing: F32) -> List<u8> {
  raster_of(Grid(5, 1, at(0.0, 0.0), at(4.0, 4.0)), [8.0, 13.0, missing, 8.0, 15.0], missing)
}

pub const coast_means = "--pole 180,90 --size 4x1 --first 5,0 --step 8,4 --method area"

pub fn with_empty_disk(scene: fn()) { scenarios.run(main, autostart: false, scene) }

// The disk starts with these bytes in the file "in".
pub fn with_source(source: [u8], scene: fn()) {
  with_empty_disk(() => {
    write_file("in", source)
    scene()
  })
}

pub fn with_globe(scene: fn()) { with_source(globe_file(), scene) }

// Makes a symbolic link named "soft". The file needn't exist.
pub fn make_soft_link(file: Path) {
  main_host().edit_disk(disk => {
    with Fs, Disk, FileInfo, FileControl = edit disk { file_details.make_symlink(file, "soft") }
  })
}

// Reprojects "in" to "out", and returns the cells that were written.
pub fn cells_from(arguments: Str) -> List<F32> {
  expect run_command("in out {arguments}") == CommandResult {}
  cells_in("out")
}

pub fn cells_in(file: Str) -> List<F32> {
  bytes = read_file_bytes(file) else panic("the run succeeded")
  bytes[52..].chunks(4).map(cell => F32.from_bits(cell.le32(0) else panic("a cell is cut off")))
}

// With no rotation, both directions have to give the same value.
pub fn value_at(place: Str, flags: Str = "") -> F32 {
  rest = "--pole 180,90 --size 1x1 --first {place} --step 1,1 {flags}"
  cells = cells_from("--to geographic {rest}")
  expect cells_from("--to rotated {rest}") == cells
  cells[0]
}

// Expects the command to fail with this message, and to leave both files as they were.
pub fn expect_refusal(arguments: Str, exit_code: u8, message: Str) {
  source = read_file_bytes("in")
  write_file("out", "earlier")
  result = run_command(arguments)
  expect result.exit_code == exit_code
  expect result.stderr.contains(message)
  expect read_file_bytes("in") == source
  expect read_file_bytes("out") == "earlier".bytes
}
