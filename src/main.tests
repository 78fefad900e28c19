// These tests run the real main on a simulated machine.
import server/scenarios { CommandResult, read_file_bytes, run_command, write_file }
import ./grid { Grid }
import ./raster { Header }
import ./sphere { Point }

const marker: F32 = -999.0

fn at(longitude: F64, latitude: F64) -> Point { Point { longitude, latitude } }

fn raster_of(layout: Grid, cells: [F32]) -> List<u8> {
  var bytes = Header { grid: layout, marker }.encode()
  for cell in cells { bytes.put_le32(cell.bits()) }
  bytes
}

// The whole globe in four columns and two rows, with one missing cell.
fn globe() -> List<u8> {
  cells: List<F32> = [1.0, 2.0, 3.0, 4.0, 10.0, marker, 30.0, 40.0]
  raster_of(Grid(4, 2, at(-135.0, -45.0), at(90.0, 90.0)), cells)
}

const unrotated = "--to geographic --pole 180,90"
const globe_grid = "--size 4x2 --first -135,-45 --step 90,90"

fn with_globe(scene: fn()) {
  scenarios.run(main, autostart: false, () => {
    write_file("in", globe())
    scene()
  })
}

// Reprojects the globe, and returns the cells that were written.
fn cells_from(arguments: Str) -> List<F32> {
  expect run_command("in out {arguments}") == CommandResult {}
  bytes = read_file_bytes("out") else panic("the run succeeded")
  bytes[52..].chunks(4).map(cell => F32.from_bits(cell.le32(0) else panic("a cell is cut off")))
}

fn value_at(place: Str, flags: Str = "") -> F32 {
  cells_from("{unrotated} --size 1x1 --first {place} --step 1,1 {flags}")[0]
}

test "with no rotation, the same grid gives the same file" with scenarios {
  flags = "--method {each("bilinear", "nearest")} --fallback {each("nearest", "missing")}"
  with_globe(() => {
    expect run_command("in out {unrotated} {globe_grid} {flags} --stats")
      == CommandResult { stderr: "cells: 8, missing: 1, blocks read: 1\n" }
    expect read_file_bytes("out") == globe()
  })
}

test "--to chooses the direction of the rotation" with scenarios {
  with_globe(() => {
    expect cells_from("--to geographic --pole -90,90 {globe_grid}")[..4] == [4.0, 1.0, 2.0, 3.0]
    expect cells_from("--to rotated --pole -90,90 {globe_grid}")[..4] == [2.0, 3.0, 4.0, 1.0]
  })
}

test "bilinear blends across the dateline, and nearest doesn't blend" with scenarios {
  with_globe(() => {
    expect value_at("180,0") == 13.75
    expect value_at("-180,0") == 13.75
    expect value_at("170,10", "--method nearest") == 40.0
  })
}

test "--fallback chooses what a missing neighbor gives" with scenarios {
  with_globe(() => {
    expect value_at("-30,40") == 30.0
    expect value_at("-30,30") == 2.0  // Two valid cells are equally near.
    expect value_at("-30,40", "--fallback missing") == marker
  })
}
