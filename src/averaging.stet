// Averages a batch, by fetching each row of the source that its sweep asks for.
import ./batch { Batch }
import ./interruption
import ./source { Source }
import ./sweep { Sweep }
import ./tally { Measure }

// Returns the finished sweep, which has both the means and the covers.
pub fn sweep_all(edit source: Source, batch: Batch) -> Sweep {
  proved require identical(batch.source, source.header)

  claim source.has_same_file_as(old source)
  claim if succeeds {
    identical(result.batch, batch) and result.needed_row() is none
  }

  claim every contents: List<u8> {
    if succeeds and (old source).mirrors(contents) and source.has_read(contents) {
      source.mirrors(contents) and every measure: Measure {
        sweep.gives(batch, contents, measure, result.results(measure))
      }
    }
  }

  var pass = Sweep(batch)
  spec var steps = 0
  while pass.needed_row() is some(row) {
    invariant source.has_same_file_as(old source) and identical(pass.batch, batch) and steps >= 0
    invariant every contents: List<u8> {
      if (old source).mirrors(contents) and source.has_read(contents) {
        source.mirrors(contents)
          and pass.stays_in_range(contents)
          and identical(sweep.swept(batch, contents, steps), some(pass))
      }
    }

    fetched = source.fetch_row(row)
    pass.step(source.bytes_of(fetched))
    spec steps += 1
    interruption.check()
  }

  // This names the count of steps that `sweep.gives` asks for.
  prove every contents: List<u8> {
    if (old source).mirrors(contents) and source.has_read(contents) {
      every measure: Measure {
        sweep.gives_after(
          batch,
          contents,
          sweep.Steps { count: steps },
          measure,
          pass.results(measure),
        )
      }
    }
  }

  pass
}
