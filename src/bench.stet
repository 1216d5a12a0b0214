// Times the two versions over generated batches.
import cores
import random { Rng }
import extra/timing
import ./exec { Exec, Outcome }
import ./generator
import ./packed
import ./reference

// It isn't a u32, since std/cli would then give that type's range for a count that's too large.
pub type Count = Int where 1 <= it <= 4_294_967_295, "must be from 1 to 4294967295"

// A batch and its results stay in the cache, so that the timing isn't mostly of memory.
const batch_size = 4096

// Each batch is timed once, unless that would give too few rounds for a steady median.
const min_rounds = 30

// The times are in nanoseconds for one exec, and there's one for each round.
data Results { refused: Int = 0, reference_ns: List<F64> = [], packed_ns: List<F64> = [] }

fn Results.add(edit self, other: Results) {
  @refused += other.refused
  @reference_ns.extend(other.reference_ns)
  @packed_ns.extend(other.packed_ns)
}

// Returns the outcomes, and adds the round's time to times_ns. timing.run isn't used, as it drops
// the outcomes and needs its inputs all at once.
fn time_round(
  batch: [Exec],
  calls: Int,
  edit times_ns: List<F64>,
  predict_all: fn([Exec]) -> List<Outcome>,
) -> List<Outcome> {
  var outcomes = List<Outcome>()
  start = FineClock.nanos()
  for _ in 0..calls { outcomes = predict_all(batch) }
  times_ns.push(F64(FineClock.nanos() - start) / F64(calls * batch.size))
  outcomes
}

// Times and compares the two versions on one batch, of a run that has `count` execs in all.
fn measure(
  batch: [Exec],
  batch_number: Size,
  count: Count,
  by_reference: fn([Exec]) -> List<Outcome>,
  by_packed: fn([Exec]) -> List<Outcome>,
) -> Results {
  rounds = (min_rounds * batch.size).ceil_div(count)
  calls = batch_size.ceil_div(count)  // One call on a few execs is too short for the clock.
  var results = Results {}
  for round in 0..rounds {
    // The first call on a batch is slower, so the versions take turns to go first.
    (first, second) = if (batch_number + round) % 2 == 0 {
      (
        time_round(batch, calls, edit results.reference_ns, by_reference),
        time_round(batch, calls, edit results.packed_ns, by_packed),
      )
    } else {
      (
        time_round(batch, calls, edit results.packed_ns, by_packed),
        time_round(batch, calls, edit results.reference_ns, by_reference),
      )
    }

    if first != second { panic("the packed and reference versions differ") }
    results.refused = first.count(outcome => outcome is :refused(_))
  }

  results
}

// Some execs that haven't been generated yet, and the number of the batch that they start with.
data Stretch { rng: Rng, size: Size, batch_number: Size = 0 }

// Splits off the first batch. Skipping its execs is quicker than keeping them, and only this
// step can't be shared among cores.
fn Stretch.next_batch(edit self) -> Stretch? {
  if @size == 0 { return none }
  batch = Stretch { ..self, size: min(@size, batch_size) }
  var rng = @rng
  for _ in 0..batch.size { _ = generator.any_exec(edit rng) }
  self = Stretch { rng, size: @size - batch.size, batch_number: @batch_number + 1 }
  batch
}

fn Stretch.execs(self) -> List<Exec> { generator.execs_from(@rng, @size) }

// Each core times its own batches, so the figures are still those of one core.
fn measure_all(
  count: Count,
  seed: u64,
  by_reference: concurrent fn([Exec]) -> List<Outcome>,
  by_packed: concurrent fn([Exec]) -> List<Outcome>,
) -> Results {
  (results, _) = cores.fold_stream(
    Stretch { rng: random.new(seed), size: count },
    Stretch.next_batch,
    :any_order,
    Results {},
    (take batch) => measure(batch.execs(), batch.batch_number, count, by_reference, by_packed),
    (edit results, take more) => results.add(more),
  )

  results
}

// Reports the time of a call on a batch of the mean size.
fn timing_case(name: Str, times_ns: [F64], mean_size: F64) -> timing.Case {
  samples_ns = times_ns.map(ns => ns * mean_size)
  timing.Case { name, samples_ns, mean_input_size: mean_size, unit: "execs" }
}

// The versions are parameters so that a test can pass one that's wrong, or whose speed it knows.
fn run_with(
  count: Count,
  seed: u64,
  by_reference: concurrent fn([Exec]) -> List<Outcome>,
  by_packed: concurrent fn([Exec]) -> List<Outcome>,
) -> Text {
  Results { refused, reference_ns, packed_ns } = measure_all(count, seed, by_reference, by_packed)
  batches = Int(count).ceil_div(batch_size)
  mean_size = F64(count) / F64(batches)
  report = timing.Report {
    cases: [
      timing_case("reference", reference_ns, mean_size),
      timing_case("packed", packed_ns, mean_size),
    ],
  }

  """
    execs: {Int(count).with_commas()} from seed {seed}, with {refused.with_commas()} refused
    both versions gave the same answers
    batches: {batches.with_commas()}, and each call predicts one

    {report.comparison_text("reference")}

    """
}

pub fn run(count: Count, seed: u64) -> Text {
  run_with(count, seed, reference.predict_all, packed.predict_all)
}
