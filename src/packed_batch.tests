import sim
import tasks
import ./generator
import ./helpers { on_nosuid, with_no_new_privs }
import ./packed

fn batch_of(execs: [Exec]) -> Batch {
  var batch = Batch.new()
  for exec in execs { batch.add(exec) }
  batch
}

fn outcomes_of(edit batch: Batch) -> List<Outcome> {
  batch.predict_all()
  List.filled_by(batch.predicted, index => batch.outcome(index))
}

test "a batch gives the reference's answers" (execs: List<Exec>) {
  var batch = batch_of(execs)
  expect outcomes_of(edit batch) == reference.plain_predict_all(execs)
}

test "a batch keeps its order across blocks and chunks" {
  chunk = blocks_per_chunk * block_size
  execs = generator.generate(chunk + 65, 2)[..each(0, 1, 63, 64, 65, chunk, chunk + 65)]
  var batch = batch_of(execs)
  expect outcomes_of(edit batch) == execs.map(exec => packed.predict(exec))
}

test "no_new_privs cuts just the execs that have it, however many share a block" {
  spacing = each(1, 2, 63, 150)
  var execs = generator.generate(300, 5)
  for at, edit exec in execs {
    if at % spacing == 0 { exec = with_no_new_privs(exec) }
  }

  var batch = batch_of(execs)
  expect outcomes_of(edit batch) == reference.plain_predict_all(execs)
}

test "a nosuid mount covers just the execs that are on it, however many share a block" {
  spacing = each(1, 2, 63, 150)
  var execs = generator.generate(300, 5)
  for at, edit exec in execs {
    if at % 3 == 0 { exec = with_no_new_privs(exec) }
    if at % spacing == 0 { exec = on_nosuid(exec) }
  }

  var batch = batch_of(execs)
  expect outcomes_of(edit batch) == reference.plain_predict_all(execs)
}

test "a batch can grow between predictions" {
  var batch = Batch.new(), expected = List<Outcome>()
  for exec in generator.generate(130, 3) {
    batch.add(exec)
    expected.push(packed.predict(exec))
    expect outcomes_of(edit batch) == expected
  }
}

test "earlier answers can still be read while more execs are added" {
  execs = generator.generate(200, 4)
  predicted = each(1, 63, 64, 65)
  var batch = batch_of(execs[..predicted])
  batch.predict_all()
  for exec in execs[predicted..] {
    batch.add(exec)
    expect every at in 0..predicted { batch.outcome(at) == packed.predict(execs[at]) }
  }
}

// Its lane holds a stale answer, which could pass for a real one.
test "asking for an exec that was added after the last prediction panics" {
  execs = generator.generate(66, 4)
  predicted = each(0, 1, 64, 65)
  var batch = batch_of(execs[..predicted])
  batch.predict_all()
  batch.add(execs[predicted])

  sim.allow_panics(1)
  expect tasks.isolated(() => batch.outcome(predicted)) fails tasks.StopReport {
    reason: :panic,
    ..,
  }
}
