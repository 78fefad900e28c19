// Saves the target, and beside it any raster of covers.
import file_details
import io
import system { Disk }
import unix { FileInfo }

// Whether one output would replace the other, or be mixed with it. Neither has to exist yet.
pub fn collide(target: Path, cover: Path) -> Bool {
  if target.display() == "/dev/null" { return false }
  if io.stat(target) is not none or io.stat(cover) is not none {
    return io.is_same_file(target, cover)
  }

  // A save follows a link, even to a file that it then has to create.
  (first, second) = (file_details.resolve_link(target), file_details.resolve_link(cover))
  io.is_within(first, second) and io.is_within(second, first)
}

// `fill` gets a function that adds to the target, and one that adds to the covers. With no `cover`,
// those go nowhere.
pub fn save<E>(
  target: Path,
  cover: Path?,
  fill: fn(fn([u8]) fails io.Error, fn([u8]) fails io.Error) fails E | io.Error,
) fails E | io.Error {
  cover_path = cover else return io.save_or_print(target, add => fill(add, _ => {}))

  // The inner save ends first, and if it fails, so does the outer. A pipe goes inside a file, since
  // its last write may find that the reader has gone. Of two files, the target is replaced last,
  // so its turn lasts until both are in place.
  if is_stream(target) and not is_stream(cover_path) {
    io.save_or_print(cover_path, add_cover => io.save_or_print(target, add => fill(add, add_cover)))
  } else {
    save_in_turn(target, add => io.save_or_print(cover_path, add_cover => fill(add, add_cover)))
  }
}

fn is_stream(path: Path) -> Bool { io.stat(path) is some(stat) and stat.kind != :file }

// Like `io.save_or_print`, but only one run at a time may be saving a file. Another fails as busy,
// before it calls `fill`.
//
// The turn is the hidden draft that becomes the file. A lock would need a file that already exists
// or access to the whole folder, and `io.update` would need the raster in memory.
pub fn save_in_turn<E>(path: Path, fill: fn(fn([u8]) fails io.Error) fails E | io.Error)
    fails E | io.Error {
  // A folder's handle is only good for one name, and that's the one that the path leads to.
  claim never uses files except [
    files.read,
    io.save_or_print,
    FileInfo.open_parent,
    Disk.draft_in_turn,
    fill,
    io.File.add,
    io.File.sync,
    Disk.publish,
    Disk.unlink,
    io.sync_parent,
  ]

  claim before FileInfo.open_parent(opened, _) {
    any file_details.resolve_link(link) returned resolved {
      identical(link, path) and identical(opened, resolved)
    }
  }

  if not is_replaceable(path) { return io.save_or_print(path, fill) }

  file = file_details.resolve_link(path)
  name = file.name() else fail io.error(path, :invalid)
  if file.display().ends_with("/") { fail io.error(path, :invalid) }

  folder = match FileInfo.open_parent(file, :manage) {
    :ok(handle) => handle
    :failed(reason) => fail io.error(path, reason)
  }

  draft = match Disk.draft_in_turn(folder, name.bytes, :writable, none) {
    :ok(handle) => io.File.of(handle, path.display())
    :failed(reason) => fail io.error(path, reason)
  }

  {
    fill(bytes => draft.add(bytes))
    draft.sync()
    publish(draft)
  } catch failure {
    _ = Disk.unlink(draft.handle)
    fail failure
  }

  io.sync_parent(file)
}

// Whether a save would put a new file in place. It writes straight to a stream, and that includes a
// link such as /dev/stdout, even if it leads to a file.
fn is_replaceable(path: Path) -> Bool {
  is_link = io.stat_no_follow(path)?.kind == :link
  not is_stream(path) and (not is_link or Disk.save_target(path) is :other(_))
}

fn publish(draft: io.File) {
  match Disk.publish(draft.handle, false, false) {
    :done => {}
    :failed(reason) => fail draft.error(reason)
    :canceled => fail draft.error(:canceled)
    :timed_out | :malformed => fail draft.error(:other)
  }
}
