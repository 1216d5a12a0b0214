// The rules that NOTES.md gives for each step, worked out by hand.

const setuid: Mask = 0x80
const setpcap: Mask = 0x100

// The secure-bits that a step reads.
const no_setuid_fixup: u32 = 0x04
const keep_caps: u32 = 0x10
const keep_caps_locked: u32 = 0x20
const no_cap_ambient_raise: u32 = 0x40

// Capability 0 is ambient, 1 is effective, 2 is only permitted, and 4 is outside the bounding set.
const held = Sets {
  permitted: 0b10111 | setuid,
  effective: 0b00010 | setuid,
  inheritable: 0b00001,
  bounding: 0b01111,
  ambient: 0b00001,
}

const with_setpcap = Sets { ..held, permitted: held.permitted | setpcap, effective: setpcap }

fn thread_of(sets: Sets, real_user: u32 = 7, effective_user: u32 = 7, bits: u32 = 0) -> Thread {
  Thread { sets, real_user, effective_user, secure_bits: bits }
}

fn after_step(thread: Thread, step: Step) -> Thread? {
  if take_step(thread, step) is :done(after) { after } else { none }
}

fn expect_faults(thread: Thread, step: Step, expected: [(Cause, Mask)]) {
  faults = expected.map(((cause, capabilities)) => Fault { cause, capabilities })
  expect take_step(thread, step) == :failed(faults)
}

test "an exec updates the effective user, and clears keep_caps even if it's locked" {
  file = File { is_setuid: true, owner: 33 }
  expect after_step(thread_of(held, bits: 0xff), :exec(file))
    == thread_of(Sets { inheritable: 1, bounding: 0b01111 }, 7, 33, 0xff & ~keep_caps)
}

test "a refused exec names what the file lacks" {
  file = File { has_capabilities: true, permitted: 0b11000, is_effective: true }
  expect_faults(thread_of(held), :exec(file), [(:file_lacks, 0b10000)])
}

test "under no_new_privs, the effective user becomes the real one only if something is cut" {
  step = Step.exec(File { is_setuid: true, owner: 33 })
  uncut = Thread { ..thread_of(Sets { permitted: 3, bounding: 1 }, 7, 0), no_new_privs: true }
  expect after_step(uncut, step)
    == Thread { ..uncut, sets: Sets { permitted: 1, effective: 1, bounding: 1 } }

  cut = Thread { ..uncut, sets: Sets { permitted: 1, bounding: 3 } }
  expect after_step(cut, step)
    == Thread { ..cut, sets: Sets { permitted: 1, effective: 1, bounding: 3 }, effective_user: 7 }
}

test "a real root that's cut becomes the effective user too late to raise anything" {
  cut = Thread { ..thread_of(Sets { permitted: 1, bounding: 3 }, 0, 7), no_new_privs: true }
  expect after_step(cut, :exec(File {})) == Thread { ..cut, effective_user: 0 }
}

test "changing user needs setuid to be effective, unless the id is one of the thread's" {
  sets = Sets { ..held, effective: 0 }
  expect_faults(thread_of(sets, 7, 8), :user(each(0, 9)), [(:needs_setuid, 0)])
  id: u32 = each(7, 8)
  expect after_step(thread_of(sets, 7, 8), :user(id)) == thread_of(sets, id, id)
  expect after_step(thread_of(held, 7, 8), :user(9)) == thread_of(held, 9, 9)
}

test "leaving root empties ambient, and the rest unless keep_caps is on" {
  (real, effective) = each((u32(0), u32(0)), (0, 7), (7, 0))
  expect after_step(thread_of(held, real, effective), :user(9))
    == thread_of(Sets { ..held, permitted: 0, effective: 0, ambient: 0 }, 9, 9)

  kept = Sets { ..held, effective: if effective == 0 { 0 } else { held.effective }, ambient: 0 }
  expect after_step(thread_of(held, real, effective, keep_caps), :user(9))
    == thread_of(kept, 9, 9, keep_caps)
}

test "effective becomes permitted only when the effective user becomes root" {
  real: u32 = each(0, 7)
  expect after_step(thread_of(held, real, 7), :user(0))
    == thread_of(Sets { ..held, effective: held.permitted }, 0, 0)
  expect after_step(thread_of(held, real, 0), :user(0)) == thread_of(held, 0, 0)
}

test "under no_setuid_fixup, changing user leaves the sets alone" {
  (from, to) = each((u32(0), u32(7)), (7, 0))
  expect after_step(thread_of(held, from, from, no_setuid_fixup), :user(to))
    == thread_of(held, to, to, no_setuid_fixup)
}

test "dropping needs setpcap to be effective, and changes only bounding" {
  expect after_step(thread_of(with_setpcap), :drop(0b10011))
    == thread_of(Sets { ..with_setpcap, bounding: 0b01100 })
  lowered = Sets { ..with_setpcap, effective: 0 }
  expect_faults(thread_of(lowered, 0, 0), :drop(each(0, 1)), [(:needs_setpcap, 0)])
}

test "caps replaces its sets together, and ambient follows" {
  thread = thread_of(held)
  expect after_step(thread, :caps(NewSets {})) == thread
  expect after_step(thread, :caps(NewSets { inheritable: 0 }))
    == thread_of(Sets { ..held, inheritable: 0, ambient: 0 })

  // Inheritable may gain what the same step takes out of permitted.
  expect after_step(thread, :caps(NewSets {
    permitted: 0b100,
    effective: 0b100,
    inheritable: 0b11,
  }))
    == thread_of(Sets { permitted: 0b100, effective: 0b100, inheritable: 0b11, bounding: 0b01111 })
}

test "caps gives every reason that it fails" {
  step = Step.caps(NewSets { permitted: 0b100000 | setuid, inheritable: 0b11000 })
  expect_faults(thread_of(held), step, [
    (:permitted_grows, 0b100000),
    (:effective_unpermitted, 0b00010),
    (:inheritable_unbounded, 0b10000),
    (:inheritable_unpermitted, 0b01000),
  ])
}

test "setpcap lets inheritable gain outside permitted, but not outside bounding" {
  expect after_step(thread_of(with_setpcap), :caps(NewSets { effective: 0, inheritable: 0b1001 }))
    == thread_of(Sets { ..with_setpcap, effective: 0, inheritable: 0b1001 })
  expect_faults(thread_of(with_setpcap), :caps(NewSets { inheritable: 0b10000 }), [
    (:inheritable_unbounded, 0b10000),
  ])

  // Raising setpcap in the same step is too late.
  lowered = thread_of(Sets { ..with_setpcap, effective: 0 })
  expect_faults(lowered, :caps(NewSets { effective: setpcap, inheritable: 0b1000 }), [
    (:inheritable_unpermitted, 0b1000),
  ])
}

test "inheritable may keep what it couldn't gain" {
  expect after_step(thread_of(Sets { inheritable: 3 }), :caps(NewSets { inheritable: 1 }))
    == thread_of(Sets { inheritable: 1 })
}

test "raising takes what's both permitted and inheritable, unless it's turned off" {
  sets = Sets { permitted: 0b0111, inheritable: 0b1011, ambient: 0b0001 }
  expect after_step(thread_of(sets), :raise(0b0010)) == thread_of(Sets { ..sets, ambient: 0b0011 })
  expect_faults(thread_of(sets), :raise(0b1110), [(:ambient_unheld, 0b1100)])
  turned_off = thread_of(sets, bits: no_cap_ambient_raise)
  expect_faults(turned_off, :raise(each(0, 0b0010)), [(:raising_is_off, 0)])
}

test "keep-caps sets its bit, unless that's locked" {
  others = 0xff & ~(keep_caps | keep_caps_locked)
  expect after_step(thread_of(held, bits: others), :keep_caps)
    == thread_of(held, bits: others | keep_caps)

  locked = thread_of(held, bits: keep_caps_locked | each(0, keep_caps))
  expect_faults(locked, :keep_caps, [(:keep_caps_is_locked, 0)])
}

test "a launch stops at the first step that fails" {
  start = thread_of(held)
  flagged = Thread { ..start, no_new_privs: true }
  expect follow(start, []) == Launch { threads: [start] }
  expect follow(start, [:no_new_privs, :no_new_privs])
    == Launch { threads: [start, flagged, flagged] }
  expect follow(start, [:no_new_privs, :drop(1), :keep_caps])
    == Launch { threads: [start, flagged], faults: [Fault { cause: :needs_setpcap }] }
}
