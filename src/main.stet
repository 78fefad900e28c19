// oblique SOURCE TARGET --to geographic|rotated --pole LON,LAT --size WxH --first … --step …
//
// Exits with 1 if a file can't be read or written, and with 2 for a mistake in the command line.
import cli
import io
import sockets
import ./blocks
import ./interruption
import ./options { Options }
import ./outputs
import ./raster
import ./reproject { Job }
import ./source { Source }

const name = "oblique"

table Clash        | message: LogLine {
  target_is_source | "TARGET is the same file as SOURCE"
  cover_is_source  | "--cover is the same file as SOURCE"
  cover_is_target  | "--cover is the same file as TARGET"
}

type SourceIsNotAFile {}

// A run has one cache, and its budget is the one on the command line.
claim before Source.new(_, budget) {
  not Source.new called
    and any cli.read<Options>(_, _, _, _, _) returned chosen { budget == chosen.cache.bytes }
}

// The job that runs is the one on the command line.
claim before Job.run(job, _, _, _, _) {
  any cli.read<Options>(_, _, _, _, _) returned chosen { chosen.asks_for(job) }
}

// No file is touched outside convert, which is given SOURCE, TARGET and --cover in that order.
claim never uses files except [convert]

claim before convert(source_path, target_path, cover_path, _, _) {
  any cli.read<Options>(_, _, _, _, _) returned chosen {
    identical(source_path, chosen.source.path())
      and identical(target_path, chosen.target.path())
      and identical(cover_path, chosen.cover?.path())
  }
}

data Stats { missing_cells: Int, blocks_read: Int }

fn convert(
  source_path: Path,
  target_path: Path,
  cover_path: Path?,
  job: Job,
  budget: Size,
) -> Stats {
  // The job gives covers just when there's a file for them.
  proved require job.also_cover == (cover_path is not none)

  // Only the target and the cover are written, and only once they're known not to be the source.
  claim never uses files except [files.read, outputs.save]
  claim before outputs.save(target, cover, _) {
    identical(target, target_path)
      and identical(cover, cover_path)
      and were_found_different(source_path, target)
      and if cover is some(path) { were_found_different(source_path, path) }
  }

  // Nothing is written if one output would spoil the other.
  claim before outputs.save(target, cover, _) {
    cover is none or any outputs.collide(first, second) returned collides {
      identical(first, target) and identical(some(second), cover) and not collides
    }
  }

  // The file that's read is the source, and a run only succeeds once its job is done.
  claim before io.open(path) { identical(path, source_path) }
  claim if succeeds { Job.run returned _ }

  // The job's claims are about a source that mirrors its file, and this one does.
  claim before Job.run(_, source, _, _, _) {
    every contents: List<u8> {
      if source.has_read(contents) { source.mirrors(contents) }
    }
  }

  if io.is_same_file(source_path, target_path) { fail Clash.target_is_source }
  if cover_path is some(cover) {
    if io.is_same_file(source_path, cover) { fail Clash.cover_is_source }
    if outputs.collide(target_path, cover) { fail Clash.cover_is_target }
  }

  file = io.open(source_path)
  if file.stat().kind != :file { fail SourceIsNotAFile {} }

  var stats = Stats { missing_cells: 0, blocks_read: 0 }

  // Blocks are read all through the run, so a source that changed would give a mix of two fields.
  // That check is inside the save, so that such a mix never replaces an output.
  outputs.save(target_path, cover_path, (add, add_cover) => {
    stats = file.fail_if_changed(() => {
      var source = Source(file, budget)
      Stats { missing_cells: job.run(edit source, add, add_cover), blocks_read: source.blocks_read }
    })
  })

  stats
}

// Whether the system has said that these two paths don't lead to one file.
spec fn were_found_different(source: Path, output: Path) -> Bool {
  any io.is_same_file(first, second) returned same {
    identical(first, source) and identical(second, output) and not same
  }
}

fn refuse(message: LogLine) -> u8 { cli.report(cli.invalid(name, message)) }

fn run() -> u8 {
  chosen = cli.read<Options>(name) catch e { return cli.report(e) }
  job = chosen.job() catch problem { return refuse("in the target grid, {problem.message}") }
  (source, target, cover) = (chosen.source.path(), chosen.target.path(), chosen.cover?.path())
  stats = convert(source, target, cover, job, chosen.cache.bytes) catch e {
    return match e {
      Clash(clash) => refuse(clash.message)
      SourceIsNotAFile(_) =>
        io.report(1, "oblique: {chosen.source}: it must be a regular file, to be read out of order")
      blocks.BudgetTooSmall(small) =>
        refuse("--cache must hold two rows of the source, which take {small.needed} bytes")
      raster.Invalid(invalid) => io.report(1, "oblique: {chosen.source}: {invalid}")
      interruption.Interrupted(_) => io.report(1, "oblique: interrupted")
      io.Error(error) => io.report(1, "oblique: {error}")
    }
  }

  if chosen.stats {
    cells = job.target.width * job.target.height
    io.print_error(
      "cells: {cells}, missing: {stats.missing_cells}, blocks read: {stats.blocks_read}"
    )
  }

  0
}

fn main() -> u8 {
  // A signal cancels the run, which then removes its unfinished output. That may be very large.
  (exit_code, received) = sockets.until_signal([:int, :term, :hup, :xcpu], 5s, run)
  signal = received else return exit_code

  // Stet's runtime doesn't always manage to end a program by this signal, and then exits with its
  // code instead. So always use the code, and say why, as a shell would have.
  if signal == :xcpu {
    return io.report(signal.exit_code(), "oblique: CPU time limit exceeded")
  }

  Signals.exit_with_signal(signal)
  exit_code
}
