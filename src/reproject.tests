// Compares whole runs with the slow model, in batches of many sizes.
import system { FakeDisk }
import ./fixtures { at }
import ./model { Case, target_first, target_step }

with Fs, Disk, FileInfo, FileControl = FakeDisk.new()

type Budget = Int where 64 <= it <= 400
type BatchSize = Int where 1 <= it <= 200

data Outcome { file: List<u8>, covers: List<u8>, missing: Int, blocks_read: Int }

fn run(case: Case, budget: Budget, batch_size: BatchSize) -> Outcome {
  sampler = Sampler { interpolation: case.method, fallback: case.fallback }
  run_by(:at_center(sampler), case, budget, batch_size)
}

fn run_by(
  recipe: Recipe,
  case: Case,
  budget: Budget,
  batch_size: BatchSize,
  also_cover: Bool = false,
) -> Outcome {
  Fs.files["source"] = case.source_file()
  file = io.open("source")
  rotation = Rotation.to_geographic(at(F64(case.pole_longitude), F64(case.pole_latitude)))
  job = Job {
    target: Grid(15, 9, at(target_first.0, target_first.1), at(target_step.0, target_step.1)),
    to_source: if case.to == :geographic { rotation.inverse() } else { rotation },
    recipe,
    also_cover,
  }

  var input = Source(file, budget), output = List<u8>(), covers = List<u8>()
  missing =
    job.run(edit input, piece => output.extend(piece), piece => covers.extend(piece), batch_size)
  Outcome { file: output, covers, missing, blocks_read: input.blocks_read }
}

test "every cell matches the model" (case: Case, budget: Budget, batch_size: BatchSize) {
  Outcome { file, missing, .. } = run(case, budget, batch_size)
  expect missing == case.expect_target(file)
}

test "budget and batch size never change a sample" (case: Case, budget: Budget, size: BatchSize) {
  expect run(case, budget, size).file == run(case, 400, 200).file
}

test "budget and batch size never change a mean or a cover" (
  case: Case,
  budget: Budget,
  size: BatchSize,
) {
  for measure in [Measure.mean(0.5), :cover] {
    recipe: Recipe = :over_area(measure)
    expect run_by(recipe, case, budget, size).file == run_by(recipe, case, 400, 200).file
  }
}

test "the covers come with the means, and change nothing else" (
  case: Case,
  budget: Budget,
  size: BatchSize,
  min_cover: u8,
) {
  mean: Recipe = :over_area(:mean(F64(min_cover) / 255.0))
  alone = run_by(mean, case, budget, size)
  covers = run_by(:over_area(:cover), case, 400, 200).file
  expect alone.covers.is_empty()
  expect run_by(mean, case, budget, size, also_cover: true) == Outcome { ..alone, covers }
}

test "a batch doesn't read a block over and over, even with room for only two rows" (case: Case) {
  expect run(case, 64, 200).blocks_read <= model.height
  expect run_by(:over_area(:cover), case, 64, 200).blocks_read <= model.height
}

test "the next batch begins among the blocks that are still cached" {
  case = Case {
    region: :globe,
    cells: [0; 48],
    marker: :negative,
    to: :geographic,
    pole_longitude: 0,
    pole_latitude: 0,
    method: :bilinear,
    fallback: :nearest,
  }

  // Both batches need all six rows, and the second finds two of them in the cache.
  expect run(case, 64, 68).blocks_read == 6 + 4
}
