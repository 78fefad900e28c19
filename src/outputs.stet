// Saves the target, and beside it any raster of covers.
import io

// `fill` gets a function that adds to the target, and one that adds to the covers.
pub fn save<E>(
  target: Path,
  cover: Path?,
  fill: fn(fn([u8]) fails io.Error, fn([u8]) fails io.Error) fails E | io.Error,
) fails E | io.Error {
  cover_path = cover
    else return io.save_or_print(target, add => fill(add, _ => panic("no covers were asked for")))

  io.save_or_print(target, add => io.save_or_print(cover_path, add_cover => fill(add, add_cover)))
}
