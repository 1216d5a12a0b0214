// The steps that a launcher takes between its execs, and what each does to a thread.
import ./capabilities { Capability, Mask, has }
import ./exec { Exec, File, Sets, Thread, UserId, is_valid_user, root }
import ./packed
import ./reference
import ./secure_bits { SecureBit }

const cap_setuid: Capability = 7
const cap_setpcap: Capability = 8

// A set that's none stays as it is.
pub data NewSets { permitted: Mask? = none, effective: Mask? = none, inheritable: Mask? = none }

pub type Step =
  | exec(File)
  | user(UserId)
  | drop(Mask)
  | caps(NewSets)
  | raise(Mask)
  | keep_caps
  | no_new_privs

pub spec fn Step.has_valid_users(self) -> Bool {
  match self {
    :exec(file) => is_valid_user(file.owner)
    :user(id) => is_valid_user(id)
    else => true
  }
}

// Why a step fails with EPERM.
pub table Cause           | reason: Str {
  file_lacks              | "the file's effective flag is set, and it can't get all of its permitted set"
  needs_setuid            | "changing to another user needs setuid in the effective set"
  needs_setpcap           | "changing the bounding set needs setpcap in the effective set"
  permitted_grows         | "the permitted set can't grow"
  effective_unpermitted   | "effective has to be within the new permitted set"
  inheritable_unbounded   | "inheritable can't gain what's outside the bounding set"
  inheritable_unpermitted | "without setpcap in the effective set, inheritable can only gain what's permitted"
  ambient_unheld          | "ambient has to be within both permitted and inheritable"
  raising_is_off          | "the no_cap_ambient_raise secure-bit is on"
  keep_caps_is_locked     | "the keep_caps_locked secure-bit is on"
}

// The capabilities are those that break the rule, if it's a rule about each of them.
pub data Fault { cause: Cause, capabilities: Mask = 0 }

// A step that fails has every reason that it does.
pub type StepResult = done(Thread) | failed(List<Fault>)

fn has_secure_bit(thread: Thread, bit: SecureBit) -> Bool { thread.secure_bits & bit.mask != 0 }

fn fault_if(is_broken: Bool, cause: Cause) -> List<Fault> {
  if is_broken { [Fault { cause }] } else { [] }
}

fn fault_of(capabilities: Mask, cause: Cause) -> List<Fault> {
  if capabilities != 0 { [Fault { cause, capabilities }] } else { [] }
}

fn run_exec(thread: Thread, file: File) -> StepResult {
  exec = Exec { thread, file }
  match packed.predict(exec) {
    :refused(missing) => :failed([Fault { cause: :file_lacks, capabilities: missing }])
    :runs(sets) => :done(Thread {
      ..thread,
      sets,
      effective_user: reference.effective_user_after(exec),
      secure_bits: thread.secure_bits & ~SecureBit.keep_caps.mask,
    })
  }
}

fn sets_as_user(thread: Thread, id: UserId) -> Sets {
  var sets = thread.sets
  if has_secure_bit(thread, :no_setuid_fixup) { return sets }

  was_effective_root = thread.effective_user == root
  if (thread.real_user == root or was_effective_root) and id != root {
    sets.ambient = 0
    if not has_secure_bit(thread, :keep_caps) {
      sets.permitted = 0
      sets.effective = 0
    }
  }

  if was_effective_root and id != root { sets.effective = 0 }
  if not was_effective_root and id == root { sets.effective = sets.permitted }
  sets
}

fn change_user(thread: Thread, id: UserId) -> StepResult {
  is_own = id == thread.real_user or id == thread.effective_user
  if not is_own and not has(thread.sets.effective, cap_setuid) {
    return :failed([Fault { cause: :needs_setuid }])
  }

  :done(Thread { ..thread, sets: sets_as_user(thread, id), real_user: id, effective_user: id })
}

fn drop_from_bounding(thread: Thread, dropped: Mask) -> StepResult {
  sets = thread.sets
  if not has(sets.effective, cap_setpcap) { return :failed([Fault { cause: :needs_setpcap }]) }

  :done(Thread { ..thread, sets: Sets { ..sets, bounding: sets.bounding & ~dropped } })
}

fn NewSets.applied_to(self, before: Sets) -> Sets {
  permitted = @permitted else before.permitted
  inheritable = @inheritable else before.inheritable

  Sets {
    permitted,
    effective: @effective else before.effective,
    inheritable,
    bounding: before.bounding,
    ambient: before.ambient & permitted & inheritable,
  }
}

fn replace_sets(thread: Thread, given: NewSets) -> StepResult {
  before = thread.sets
  after = given.applied_to(before)
  gained = after.inheritable & ~before.inheritable
  unpermitted = if has(before.effective, cap_setpcap) { 0 } else { gained & ~before.permitted }
  faults = fault_of(after.permitted & ~before.permitted, :permitted_grows)
    + fault_of(after.effective & ~after.permitted, :effective_unpermitted)
    + fault_of(gained & ~before.bounding, :inheritable_unbounded)
    + fault_of(unpermitted, :inheritable_unpermitted)
  if not faults.is_empty() { return :failed(faults) }

  :done(Thread { ..thread, sets: after })
}

fn raise_ambient(thread: Thread, raised: Mask) -> StepResult {
  sets = thread.sets
  faults = fault_of(raised & ~(sets.permitted & sets.inheritable), :ambient_unheld)
    + fault_if(has_secure_bit(thread, :no_cap_ambient_raise), :raising_is_off)
  if not faults.is_empty() { return :failed(faults) }

  :done(Thread { ..thread, sets: Sets { ..sets, ambient: sets.ambient | raised } })
}

fn set_keep_caps(thread: Thread) -> StepResult {
  if has_secure_bit(thread, :keep_caps_locked) {
    return :failed([Fault { cause: :keep_caps_is_locked }])
  }

  :done(Thread { ..thread, secure_bits: thread.secure_bits | SecureBit.keep_caps.mask })
}

pub fn take_step(thread: Thread, step: Step) -> StepResult {
  match step {
    :exec(file) => run_exec(thread, file)
    :user(id) => change_user(thread, id)
    :drop(dropped) => drop_from_bounding(thread, dropped)
    :caps(given) => replace_sets(thread, given)
    :raise(raised) => raise_ambient(thread, raised)
    :keep_caps => set_keep_caps(thread)
    :no_new_privs => :done(Thread { ..thread, no_new_privs: true })
  }
}

pub data Launch {
  threads: List<Thread>,     // The thread at the start, and then after each step that's done.
  faults: List<Fault> = [],  // Why the next step fails, if there is one.
}

// Takes the steps in order, up to the first that fails.
pub fn follow(start: Thread, steps: [Step]) -> Launch {
  claim 1 <= result.threads.size <= steps.size + 1 and result.threads[0] == start
  claim every at in 1..result.threads.size {
    take_step(result.threads[at - 1], steps[at - 1]) == :done(result.threads[at])
  }

  claim if result.threads.size <= steps.size {
    take_step(result.threads[result.threads.size - 1], steps[result.threads.size - 1])
      == :failed(result.faults)
  }

  var threads: List<Thread> = [start]
  for at, step in steps {
    match take_step(threads[at], step) {
      :done(thread) => threads.push(thread)
      :failed(faults) => return Launch { threads, faults }
    }
  }

  Launch { threads }
}
