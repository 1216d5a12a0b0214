// Times the two versions over generated batches.
import random { Rng }
import extra/timing
import ./capabilities { Mask }
import ./exec { Exec, File, Sets, Thread, UserId, root }
import ./packed
import ./reference

pub type Count = u32 where it >= 1

// A call's results stay in the cache, so that the timing isn't mostly of page faults.
const batch_size = 4096

// About one bit in eight.
fn sparse_mask(edit rng: Rng) -> Mask { rng.next() & rng.next() & rng.next() }

fn any_user(edit rng: Rng) -> UserId {
  if rng.chance(0.3) { root } else { 1000 }
}

fn any_thread(edit rng: Rng) -> Thread {
  permitted = rng.next()
  inheritable = rng.next()
  sets = Sets {
    permitted,
    effective: permitted & rng.next(),
    inheritable,
    bounding: ~sparse_mask(edit rng),
    ambient: permitted & inheritable & rng.next(),
  }

  Thread {
    sets,
    real_user: any_user(edit rng),
    effective_user: any_user(edit rng),
    secure_bits: u32(rng.below(256)),
  }
}

fn any_file(edit rng: Rng) -> File {
  has_capabilities = rng.chance(0.4)

  File {
    has_capabilities,
    permitted: if has_capabilities { sparse_mask(edit rng) } else { 0 },
    inheritable: if has_capabilities { sparse_mask(edit rng) } else { 0 },
    is_effective: has_capabilities and rng.chance(0.5),
    owner: any_user(edit rng),
    is_setuid: rng.chance(0.25),
    is_setgid: rng.chance(0.1),
  }
}

// The kinds of exec are mixed at random, so that the processor can't learn their order.
pub fn generate(count: Count, seed: u64) -> List<Exec> {
  var rng = random.new(seed), execs = List<Exec>()
  execs.reserve(count)  // A count that is too large for memory then fails at once.
  for _ in 0..count {
    execs.push(Exec { thread: any_thread(edit rng), file: any_file(edit rng) })
  }

  execs
}

fn compare_and_count_refused(batch: [Exec]) -> Int {
  outcomes = packed.predict_all(batch)
  if outcomes != reference.predict_all(batch) { panic("the packed and reference versions differ") }
  outcomes.count(outcome => outcome is :refused(_))
}

pub fn run(count: Count, seed: u64) -> Text {
  execs = generate(count, seed)
  batches = execs.chunks(batch_size).list()
  refused = batches.sum(batch => compare_and_count_refused(batch))

  inputs = timing.inputs_with_size(batches, "execs", batch => batch.size)
  report = timing.run((edit bench) => {
    bench.time("reference", inputs, batch => reference.predict_all(batch))
    bench.time("packed", inputs, batch => packed.predict_all(batch))
  })

  """
    execs: {Int(count).with_commas()} from seed {seed}, with {refused.with_commas()} refused
    both versions gave the same answers
    batches: {batches.size.with_commas()}, and each call predicts one

    {report.comparison_text("reference")}

    """
}
