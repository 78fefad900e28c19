// Saves the target, and beside it any raster of covers.
import file_details
import io

// Whether one output would replace the other, or be mixed with it. Neither has to exist yet.
pub fn collide(target: Path, cover: Path) -> Bool {
  if target.display() == "/dev/null" { return false }
  if io.stat(target) is not none or io.stat(cover) is not none {
    return io.is_same_file(target, cover)
  }

  // A save follows a link, even to a file that it then has to create.
  (first, second) = (file_details.resolve_link(target), file_details.resolve_link(cover))
  io.is_within(first, second) and io.is_within(second, first)
}

// `fill` gets a function that adds to the target, and one that adds to the covers. With no `cover`,
// those go nowhere.
pub fn save<E>(
  target: Path,
  cover: Path?,
  fill: fn(fn([u8]) fails io.Error, fn([u8]) fails io.Error) fails E | io.Error,
) fails E | io.Error {
  cover_path = cover else return io.save_or_print(target, add => fill(add, _ => {}))

  // The inner save ends first, and if it fails, so does the outer. A pipe goes inside a file, since
  // its last write may find that the reader has gone. Of two files, the target is replaced last.
  if is_stream(target) and not is_stream(cover_path) {
    io.save_or_print(cover_path, add_cover => io.save_or_print(target, add => fill(add, add_cover)))
  } else {
    io.save_or_print(target, add => io.save_or_print(cover_path, add_cover => fill(add, add_cover)))
  }
}

fn is_stream(path: Path) -> Bool { io.stat(path) is some(stat) and stat.kind != :file }
