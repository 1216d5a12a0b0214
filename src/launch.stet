// The steps that a launcher takes between its execs, and what each does to a thread.
import ./capabilities { Capability, Mask, has }
import ./exec { Exec, File, Sets, Thread, UserId, is_valid_user, root }
import ./packed
import ./reference
import ./secure_bits { SecureBit }

const cap_setuid: Capability = 7
const cap_setpcap: Capability = 8

// A set that's none stays as it is.
pub data NewSets { permitted: Mask? = none, effective: Mask? = none, inheritable: Mask? = none }

pub type Step =
  | exec(File)
  | user(UserId)
  | drop(Mask)
  | caps(NewSets)
  | raise(Mask)
  | keep_caps
  | no_new_privs

pub spec fn Step.has_valid_users(self) -> Bool {
  match self {
    :exec(file) => is_valid_user(file.owner)
    :user(id) => is_valid_user(id)
    else => true
  }
}

// Why a step fails with EPERM.
pub table Cause           | reason: Str {
  file_lacks              | "the file's effective flag is set, and it can't get all of its permitted set"
  needs_setuid            | "changing to another user needs setuid in the effective set"
  needs_setpcap           | "changing the bounding set needs setpcap in the effective set"
  permitted_grows         | "the permitted set can't grow"
  effective_unpermitted   | "effective has to be within the new permitted set"
  inheritable_unbounded   | "inheritable can't gain what's outside the bounding set"
  inheritable_unpermitted | "without setpcap in the effective set, inheritable can only gain what's permitted"
  ambient_unheld          | "ambient has to be within both permitted and inheritable"
  raising_is_off          | "the no_cap_ambient_raise secure-bit is on"
  keep_caps_is_locked     | "the keep_caps_locked secure-bit is on"
}

// The capabilities are those that break the rule, if it's a rule about each of them.
pub data Fault { cause: Cause, capabilities: Mask = 0 }

fn has_secure_bit(thread: Thread, bit: SecureBit) -> Bool { thread.secure_bits & bit.mask != 0 }

fn fault_if(is_broken: Bool, cause: Cause) -> List<Fault> {
  if is_broken { [Fault { cause }] } else { [] }
}

fn fault_of(capabilities: Mask, cause: Cause) -> List<Fault> {
  if capabilities != 0 { [Fault { cause, capabilities }] } else { [] }
}

// Returns every reason that the step fails, so none if it succeeds.
pub fn faults(thread: Thread, step: Step) -> List<Fault> {
  sets = thread.sets
  match step {
    :exec(file) => match packed.predict(Exec { thread, file }) {
      :runs(_) => []
      :refused(missing) => fault_of(missing, :file_lacks)
    }
    :user(id) => {
      is_own = id == thread.real_user or id == thread.effective_user
      fault_if(not is_own and not has(sets.effective, cap_setuid), :needs_setuid)
    }
    :drop(_) => fault_if(not has(sets.effective, cap_setpcap), :needs_setpcap)
    :caps(given) => caps_faults(sets, given.applied_to(sets))
    :raise(raised) => fault_of(raised & ~(sets.permitted & sets.inheritable), :ambient_unheld)
      + fault_if(has_secure_bit(thread, :no_cap_ambient_raise), :raising_is_off)
    :keep_caps => fault_if(has_secure_bit(thread, :keep_caps_locked), :keep_caps_is_locked)
    :no_new_privs => []
  }
}

fn NewSets.applied_to(self, before: Sets) -> Sets {
  permitted = @permitted else before.permitted
  inheritable = @inheritable else before.inheritable

  Sets {
    permitted,
    effective: @effective else before.effective,
    inheritable,
    bounding: before.bounding,
    ambient: before.ambient & permitted & inheritable,
  }
}

fn caps_faults(before: Sets, after: Sets) -> List<Fault> {
  gained = after.inheritable & ~before.inheritable
  unpermitted = if has(before.effective, cap_setpcap) { 0 } else { gained & ~before.permitted }

  fault_of(after.permitted & ~before.permitted, :permitted_grows)
    + fault_of(after.effective & ~after.permitted, :effective_unpermitted)
    + fault_of(gained & ~before.bounding, :inheritable_unbounded)
    + fault_of(unpermitted, :inheritable_unpermitted)
}

fn sets_as_user(thread: Thread, id: UserId) -> Sets {
  var sets = thread.sets
  if has_secure_bit(thread, :no_setuid_fixup) { return sets }

  was_effective_root = thread.effective_user == root
  if (thread.real_user == root or was_effective_root) and id != root {
    sets.ambient = 0
    if not has_secure_bit(thread, :keep_caps) {
      sets.permitted = 0
      sets.effective = 0
    }
  }

  if was_effective_root and id != root { sets.effective = 0 }
  if not was_effective_root and id == root { sets.effective = sets.permitted }
  sets
}

fn after_exec(exec: Exec) -> Thread? {
  :runs(sets) = packed.predict(exec) else return none

  Thread {
    ..exec.thread,
    sets,
    effective_user: reference.effective_user_after(exec),
    secure_bits: exec.thread.secure_bits & ~SecureBit.keep_caps.mask,
  }
}

// Returns none if the step fails.
pub fn after_step(thread: Thread, step: Step) -> Thread? {
  if not faults(thread, step).is_empty() { return none }

  sets = thread.sets
  match step {
    :exec(file) => after_exec(Exec { thread, file })
    :user(id) => Thread {
      ..thread,
      sets: sets_as_user(thread, id),
      real_user: id,
      effective_user: id,
    }
    :drop(dropped) => Thread { ..thread, sets: Sets { ..sets, bounding: sets.bounding & ~dropped } }
    :caps(given) => Thread { ..thread, sets: given.applied_to(sets) }
    :raise(raised) => Thread { ..thread, sets: Sets { ..sets, ambient: sets.ambient | raised } }
    :keep_caps => Thread { ..thread, secure_bits: thread.secure_bits | SecureBit.keep_caps.mask }
    :no_new_privs => Thread { ..thread, no_new_privs: true }
  }
}

// Returns the thread at the start, and then after each step, up to the first that fails.
pub fn follow(start: Thread, steps: [Step]) -> List<Thread> {
  claim 1 <= result.size <= steps.size + 1 and result[0] == start
  claim every at in 1..result.size { after_step(result[at - 1], steps[at - 1]) == result[at] }
  claim if result.size <= steps.size {
    after_step(result[result.size - 1], steps[result.size - 1]) is none
  }

  var threads: List<Thread> = [start]
  for at, step in steps {
    threads.push(after_step(threads[at], step) else return threads)
  }

  threads
}
