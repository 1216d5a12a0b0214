import ./exec { File, Thread }
import ./generator

// Across their 64 bits, these masks have every combination of six yes-or-no facts.
const columns: [Mask; 6] = [
  0xaaaa_aaaa_aaaa_aaaa,
  0xcccc_cccc_cccc_cccc,
  0xf0f0_f0f0_f0f0_f0f0,
  0xff00_ff00_ff00_ff00,
  0xffff_0000_ffff_0000,
  0xffff_ffff_0000_0000,
]

test "agrees with the reference on every kind of bit, user and file" {
  [permitted, inheritable, bounding, ambient, offered, inherited] = columns
  sets = Sets { permitted, inheritable, bounding, ambient: ambient & permitted & inheritable }
  thread = Thread {
    sets,
    real_user: each(0, 1000),
    effective_user: each(0, 1000),
    secure_bits: each(0, 1),
    no_new_privs: each(false, true),
  }

  // The last file asks for no more than it can get, so that it isn't refused.
  capable = File { has_capabilities: true, permitted: offered, inheritable: inherited }
  base = each(
    File {},
    capable,
    File { ..capable, is_effective: true },
    File { ..capable, permitted: offered & bounding, is_effective: true },
  )
  file = File {
    ..base,
    owner: each(0, 1000),
    is_setuid: each(false, true),
    is_setgid: each(false, true),
    is_nosuid: each(false, true),
  }

  exec = Exec { thread, file }
  expect predict(exec) == reference.predict(exec)
  expect reference.predict_all([exec]) == [reference.predict(exec)]
}

test "a list that's long enough for several cores keeps its order" {
  execs = generator.generate(min_parallel_execs + 1, 1)
  expect predict_all(execs) == execs.map(exec => predict(exec))
}
