import ./bench
import ./packed

fn batch_of(execs: [Exec]) -> Batch {
  var batch = Batch.new()
  for exec in execs { batch.add(exec) }
  batch
}

fn outcomes_of(edit batch: Batch) -> List<Outcome> {
  batch.predict_all()
  List.filled_by(batch.predicted, index => batch.outcome(index))
}

test "a batch gives the reference's answers" (execs: List<Exec>) {
  var batch = batch_of(execs)
  expect outcomes_of(edit batch) == reference.plain_predict_all(execs)
}

test "a batch keeps its order across blocks and chunks" {
  chunk = blocks_per_chunk * block_size
  execs = bench.generate(u32(chunk + 65), 2)[..each(0, 1, 63, 64, 65, chunk, chunk + 65)]
  var batch = batch_of(execs)
  expect outcomes_of(edit batch) == execs.map(exec => packed.predict(exec))
}

test "a batch can grow between predictions" {
  var batch = Batch.new(), expected = List<Outcome>()
  for exec in bench.generate(130, 3) {
    batch.add(exec)
    expected.push(packed.predict(exec))
    expect outcomes_of(edit batch) == expected
  }
}
