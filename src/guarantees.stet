// What a user can rely on, for every exec. Each is stated of the packed version, which is proved to
// give the reference's answers.
must be proved

import ./capabilities { has }
import ./exec { Exec, Outcome, Sets, SetName, root }
import ./packed
import ./packed_batch { Batch }
import ./reference

// Both versions always give an answer, so no claim below holds for lack of one.
pub fn versions_agree(exec: Exec) -> Bool {
  claim never panics
  claim terminates
  claim result

  packed.predict(exec) == reference.predict(exec)
}

// So does a Batch, for every exec that was added to it.
pub fn batch_agrees(edit batch: Batch, index: Size) -> Outcome {
  require index < batch.size
  claim never panics
  claim terminates
  claim result == packed.predict(old batch.execs[index])

  batch.predict_all()
  batch.outcome(index)
}

pub proof fn refused_only_if_the_file_would_lack_what_it_needs(exec: Exec) {
  claim (packed.predict(exec) is :refused(_))
    == (exec.file.is_effective and any bit in 0..64 {
      has(exec.file.permitted, bit)
        and not has(exec.thread.sets.bounding, bit)
        and not (has(exec.file.inheritable, bit) and has(exec.thread.sets.inheritable, bit))
    })
}

pub proof fn ambient_is_cleared_by_just_the_privileged_files(exec: Exec, after: Sets) {
  require packed.predict(exec) == :runs(after)

  claim if exec.file.is_setuid or exec.file.is_setgid or exec.file.has_capabilities {
    after.ambient == 0
  } else {
    after.ambient == exec.thread.sets.ambient
  }
}

pub proof fn ambient_is_permitted_and_inheritable(exec: Exec, after: Sets) {
  require packed.predict(exec) == :runs(after)

  claim after.ambient & ~after.permitted == 0
  claim after.ambient & ~after.inheritable == 0
}

pub proof fn effective_is_permitted_or_ambient(exec: Exec, after: Sets) {
  require packed.predict(exec) == :runs(after)

  claim after.effective == after.permitted or after.effective == after.ambient
}

pub proof fn inheritable_and_bounding_are_unchanged(exec: Exec, after: Sets) {
  require packed.predict(exec) == :runs(after)

  claim after.inheritable == exec.thread.sets.inheritable
  claim after.bounding == exec.thread.sets.bounding
}

pub proof fn only_the_threads_inheritable_set_gets_past_bounding(exec: Exec, after: Sets) {
  require packed.predict(exec) == :runs(after)

  claim after.permitted & ~exec.thread.sets.bounding & ~exec.thread.sets.inheritable == 0
}

// Two execs that differ only in the file's permitted set get the same bits outside bounding.
pub proof fn the_files_permitted_set_never_gets_past_bounding(
  a: Exec,
  b: Exec,
  after_a: Sets,
  after_b: Sets,
) {
  require a.thread == b.thread
  require a.file.has_capabilities == b.file.has_capabilities,
    a.file.inheritable == b.file.inheritable
  require a.file.is_setuid == b.file.is_setuid,
    a.file.is_setgid == b.file.is_setgid,
    a.file.owner == b.file.owner
  require packed.predict(a) == :runs(after_a), packed.predict(b) == :runs(after_b)

  claim (after_a.permitted ^ after_b.permitted) & ~a.thread.sets.bounding == 0
}

// The harm that someone who hardens a service fears most: a capability that comes from nowhere.
pub proof fn nothing_is_gained_without_root_or_file_capabilities(exec: Exec, after: Sets) {
  require packed.predict(exec) == :runs(after)
  require not exec.file.has_capabilities
  require exec.thread.secure_bits & 1 == 1
    or (exec.thread.real_user != root
      and exec.thread.effective_user != root
      and not (exec.file.is_setuid and exec.file.owner == root))

  claim after.permitted & ~exec.thread.sets.permitted == 0
}

pub proof fn each_rule_matches_its_bit(exec: Exec, after: Sets, name: SetName) {
  require packed.predict(exec) == :runs(after)

  claim every bit in 0..64 {
    has(after.get(name), bit) == reference.rule(exec, name, bit).is_held
  }
}
