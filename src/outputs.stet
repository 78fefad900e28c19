// Saves the target, and beside it any raster of covers.
import file_details
import io
import system { Disk }
import unix { FileInfo }

// Whether one output would replace the other, or be mixed with it. Neither has to exist yet.
pub fn collide(target: Path, cover: Path) -> Bool {
  // This keeps nothing, so there's nothing to spoil, and both outputs may be thrown away there.
  if target.display() == "/dev/null" { return false }

  if io.stat(target) is not none or io.stat(cover) is not none {
    return io.is_same_file(target, cover)
  }

  // A save follows a link, even to a file that it then has to create.
  is_same_name(file_details.resolve_link(target), file_details.resolve_link(cover))
}

// Paths have no `==`, and `io.is_same_file` is false for a file that doesn't exist yet. `is_within`
// compares full names, and two of those are only within each other if they're equal.
fn is_same_name(first: Path, second: Path) -> Bool {
  io.is_within(first, second) and io.is_within(second, first)
}

// What an output's path leads to.
type Destination =
  | file        // a regular file or a free name, which a save replaces whole
  | redirected  // a regular file that a save writes straight to, as it does through /dev/stdout
  | stream      // a pipe or a device
  | folder      // which fails as soon as it's opened

fn Destination.of(path: Path) -> Destination {
  if io.stat(path) is some(stat) and stat.kind != :file {
    return if stat.kind == :folder { :folder } else { :stream }
  }

  if io.stat_no_follow(path)?.kind != :link { return :file }
  match Disk.save_target(path) {
    :other(_linked_file) => :file  // A save follows this link, and replaces the file at its end.
    :same => :redirected
  }
}

// One save runs inside the other. The inner one ends first, and if it fails, so does the outer.
// - A stream goes inside a file, since its last write may find that the reader has gone.
// - Otherwise the target is the outer one, so its turn lasts until both files are in place.
// - A folder's place only decides which of two bad outputs is reported.
table is_target_inner(target: Destination, cover: Destination) -> Bool {
  :stream or :folder | :file or :redirected => true
  _                  | _                    => false
}

// `fill` gets a function that adds to the target, and one that adds to the covers. With no `cover`,
// those go nowhere.
pub fn save<E>(
  target: Path,
  cover: Path?,
  fill: fn(fn([u8]) fails io.Error, fn([u8]) fails io.Error) fails E | io.Error,
) fails E | io.Error {
  // No file but these two is written, and a turn is only taken when there's a cover.
  claim never uses files except [files.read, io.save_or_print, save_in_turn, fill]
  claim before save_in_turn(out, _) { identical(out, target) and cover is not none }
  claim before io.save_or_print(out, _) {
    out is not none and (identical(out, some(target)) or identical(out, cover))
  }

  cover_path = cover else return io.save_or_print(target, add => fill(add, _ => {}))

  destination = Destination.of(target)
  if is_target_inner(destination, Destination.of(cover_path)) {
    io.save_or_print(cover_path, add_cover => io.save_or_print(target, add => fill(add, add_cover)))
  } else if destination == :file {
    save_in_turn(target, add => io.save_or_print(cover_path, add_cover => fill(add, add_cover)))
  } else {
    io.save_or_print(target, add => io.save_or_print(cover_path, add_cover => fill(add, add_cover)))
  }
}

// Replaces a file whole, but only one run at a time may be saving it. Another fails as busy, before
// it calls `fill`.
//
// The turn is the hidden draft that becomes the file. A lock would need a file that already exists
// or access to the whole folder, and `io.update` would need the raster in memory.
fn save_in_turn<E>(path: Path, fill: fn(fn([u8]) fails io.Error) fails E | io.Error)
    fails E | io.Error {
  // A folder's handle is only good for one name, and that's the one that the path leads to.
  claim never uses files except [
    files.read,
    FileInfo.open_parent,
    Disk.draft_in_turn,
    fill,
    io.File.add,
    io.File.sync,
    Disk.publish,
    Disk.unlink,
    io.sync_parent,
  ]

  claim before FileInfo.open_parent(opened, _) {
    any file_details.resolve_link(link) returned resolved {
      identical(link, path) and identical(opened, resolved)
    }
  }

  file = file_details.resolve_link(path)
  name = file.name() else fail io.error(path, :invalid)
  if file.display().ends_with("/") { fail io.error(path, :invalid) }

  folder = match FileInfo.open_parent(file, :manage) {
    :ok(handle) => handle
    :failed(reason) => fail io.error(path, reason)
  }

  draft = match Disk.draft_in_turn(folder, name.bytes, :writable, mode: none) {
    :ok(handle) => io.File.of(handle, path.display())
    :failed(reason) => fail io.error(path, reason)
  }

  {
    fill(bytes => draft.add(bytes))
    draft.sync()
    publish(draft)
  } catch failure {
    _ = Disk.unlink(draft.handle)
    fail failure
  }

  io.sync_parent(file)
}

// Gives the draft its file's name. A run that a signal has stopped leaves the old file.
fn publish(draft: io.File) {
  match Disk.publish(draft.handle, even_if_canceled: false, stays_open: false) {
    :done => {}
    :failed(reason) => fail draft.error(reason)
    :canceled => fail draft.error(:canceled)
    :timed_out | :malformed => fail draft.error(:other)
  }
}
