// Generates execs, for the bench and for tests. A seed has to keep the execs that it always had.
import random { Rng }
import ./capabilities { Mask }
import ./exec { Exec, File, Sets, Thread, UserId, root }

// About one bit in eight.
inline fn sparse_mask(edit rng: Rng) -> Mask { rng.next() & rng.next() & rng.next() }

inline fn any_user(edit rng: Rng) -> UserId {
  if rng.chance(0.3) { root } else { 1000 }
}

inline fn any_thread(edit rng: Rng) -> Thread {
  permitted = rng.next()
  inheritable = rng.next()
  sets = Sets {
    permitted,
    effective: permitted & rng.next(),
    inheritable,
    bounding: ~sparse_mask(edit rng),
    ambient: permitted & inheritable & rng.next(),
  }

  Thread {
    sets,
    real_user: any_user(edit rng),
    effective_user: any_user(edit rng),
    secure_bits: u32(rng.below(256)),
  }
}

inline fn any_file(edit rng: Rng) -> File {
  has_capabilities = rng.chance(0.4)

  File {
    has_capabilities,
    permitted: if has_capabilities { sparse_mask(edit rng) } else { 0 },
    inheritable: if has_capabilities { sparse_mask(edit rng) } else { 0 },
    is_effective: has_capabilities and rng.chance(0.5),
    owner: any_user(edit rng),
    is_setuid: rng.chance(0.25),
    is_setgid: rng.chance(0.1),
  }
}

// The kinds of exec are mixed at random, so that the processor can't learn their order.
pub inline fn any_exec(edit rng: Rng) -> Exec {
  Exec { thread: any_thread(edit rng), file: any_file(edit rng) }
}

pub fn execs_from(start: Rng, count: Size) -> List<Exec> {
  var rng = start
  List.filled_by(count, _ => any_exec(edit rng))
}

// Returns all the execs that a bench with this count and seed is timed on.
pub fn generate(count: Size, seed: u64) -> List<Exec> { execs_from(random.new(seed), count) }
