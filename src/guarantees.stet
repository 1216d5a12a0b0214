// What a user can rely on, for every exec. The terms come first, and then the claims, under the
// rule of NOTES.md that they prove. Rules 1 to 5 are SPEC.md's. The claims about launches are in
// launch_guarantees.stet, and those about the command, for rules 11 and 12, are in main.stet.
//
// A claim about the sets is stated of the packed version, which rule 1 ties to the reference and to
// a Batch. Only the reference gives reasons and the new effective user, so those claims are of it.
must be proved

import ./capabilities { Capability, Mask, has, same_members_are_equal }
import ./exec { Exec, File, Outcome, Sets, SetName, Thread }
import ./linux
import ./packed
import ./packed_batch { Batch }
import ./reference { Rule }

// Terms
//
// These are taken from capabilities(7), and share nothing with either version. Root's id and the
// noroot bit are written as numbers, so that a slip in their constants is caught too.

spec fn is_privileged(file: File) -> Bool {
  file.is_setuid or file.is_setgid or file.has_capabilities
}

spec fn with_ordinary_file(exec: Exec) -> Exec { Exec { thread: exec.thread, file: File {} } }

// On a nosuid mount a file counts as an ordinary one, for everything but ambient.
spec fn counted_file(exec: Exec) -> File {
  if exec.file.is_nosuid { File {} } else { exec.file }
}

// The effective user that the new sets are worked out for.
spec fn acting_user(exec: Exec) -> u32 {
  changes_user = counted_file(exec).is_setuid and not exec.thread.no_new_privs
  if changes_user { exec.file.owner } else { exec.thread.effective_user }
}

spec fn acting_user_is_root(exec: Exec) -> Bool { acting_user(exec) == 0 }

spec fn real_user_is_root(exec: Exec) -> Bool { exec.thread.real_user == 0 }

spec fn has_noroot(exec: Exec) -> Bool { exec.thread.secure_bits & 1 == 1 }

// Whether the file's sets count as full. A file with capabilities keeps its own sets if only the
// acting user is root.
spec fn is_treated_as_root(exec: Exec) -> Bool {
  not has_noroot(exec)
    and (real_user_is_root(exec)
      or (acting_user_is_root(exec) and not counted_file(exec).has_capabilities))
}

spec fn granted_to_root(exec: Exec) -> Mask {
  exec.thread.sets.bounding | exec.thread.sets.inheritable
}

spec fn granted_by_file(exec: Exec) -> Mask {
  file = counted_file(exec)
  (file.permitted & exec.thread.sets.bounding) | (file.inheritable & exec.thread.sets.inheritable)
}

// What root or the file would make permitted, before any cut.
spec fn granted(exec: Exec) -> Mask {
  if is_treated_as_root(exec) { granted_to_root(exec) } else { granted_by_file(exec) }
}

// What's left of a permitted set once no_new_privs, if it's set, has cut it down.
spec fn after_cut(exec: Exec, permitted: Mask) -> Mask {
  if exec.thread.no_new_privs { permitted & exec.thread.sets.permitted } else { permitted }
}

// What each rule's reason tells a user about one capability, in terms of the sets that are printed.
// A reason that says what the file lacks is about the file as it was described, so it mustn't use
// counted_file.
spec fn is_true_of(rule: Rule, exec: Exec, after: Sets, name: SetName, bit: Capability) -> Bool {
  Exec { thread, file } = exec
  was_held = has(thread.sets.get(name), bit)
  is_inheritable = has(thread.sets.inheritable, bit)
  is_bounded = has(thread.sets.bounding, bit)
  counted = counted_file(exec)
  is_in_file = has(file.permitted, bit) or has(file.inheritable, bit)
  is_offered = is_treated_as_root(exec) or has(counted.permitted, bit)
  is_permitted = has(after.permitted, bit)
  is_ambient = has(after.ambient, bit)

  match rule {
    :unchanged => was_held and after.get(name) == thread.sets.get(name)
    :absent => not was_held and name is :inheritable | :bounding | :ambient
    :ambient_kept => was_held and not is_privileged(file)
    :cleared_by_capabilities => was_held and file.has_capabilities
    :cleared_by_setuid => was_held and file.is_setuid
    :cleared_by_setgid => was_held and file.is_setgid
    :from_ambient => is_ambient
    :root_bounding => is_treated_as_root(exec) and is_bounded
    :root_inheritable => is_treated_as_root(exec) and is_inheritable
    :file_permitted => has(counted.permitted, bit) and is_bounded
    :both_inheritable => has(counted.inheritable, bit) and is_inheritable
    :withheld => thread.no_new_privs and not was_held and has(granted(exec), bit)
    :ignored_on_nosuid => file.is_nosuid and is_in_file and not is_treated_as_root(exec)
    :outside_bounding => is_offered and not is_bounded
    :only_file_inheritable => has(file.inheritable, bit) and not is_inheritable
    :only_thread_inheritable => is_inheritable and not has(file.inheritable, bit)
    :dropped => was_held and not is_permitted
    :not_granted => not (is_offered or is_in_file or is_inheritable or was_held)
    :root_effective => is_permitted and is_treated_as_root(exec) and acting_user_is_root(exec)
    :file_effective => is_permitted and counted.is_effective
    :not_raised => is_permitted and not is_ambient and not file.is_effective
    :flag_ignored => is_permitted and not is_ambient and file.is_effective and file.is_nosuid
    :not_permitted => not is_permitted
  }
}

// Rule 1: the versions agree, on every input

// The claims here are about every Thread, so that type mustn't rule out one that Linux allows.
pub fn any_real_thread_fits(
  sets: Sets,
  real_user: u32,
  effective_user: u32,
  secure_bits: u32,
  no_new_privs: Bool,
) -> Thread {
  require sets.effective & ~sets.permitted == 0
  require sets.ambient & ~sets.permitted == 0, sets.ambient & ~sets.inheritable == 0
  claim never panics

  Thread { sets, real_user, effective_user, secure_bits, no_new_privs }
}

// Both versions always give an answer, so no claim here holds for lack of one.
pub fn versions_agree(exec: Exec) -> Bool {
  claim never panics
  claim terminates
  claim result

  packed.predict(exec) == reference.predict(exec)
}

// A Batch gives the packed version's answer, for every exec that was added to it.
pub fn batch_agrees(edit batch: Batch, index: Size) -> Outcome {
  require index < batch.size
  claim never panics
  claim terminates
  claim result == packed.predict(old batch.execs[index])

  batch.predict_all()
  batch.outcome(index)
}

// Adding an exec doesn't take away or change an answer that a Batch already had.
pub fn batch_keeps_its_answers(edit batch: Batch, exec: Exec, index: Size) -> Outcome {
  require index < batch.predicted, batch.size < Size.max_items()
  claim never panics
  claim terminates
  claim result == packed.predict(old batch.execs[index])

  batch.add(exec)
  batch.outcome(index)
}

// Rule 2: a privileged file clears ambient

pub proof fn ambient_is_cleared_by_just_the_privileged_files(exec: Exec, after: Sets) {
  require packed.predict(exec) == :runs(after)

  claim if is_privileged(exec.file) {
    after.ambient == 0
  } else {
    after.ambient == exec.thread.sets.ambient
  }
}

// Rule 3: ambient is permitted and inheritable, and bounding doesn't grow

pub proof fn ambient_is_permitted_and_inheritable(exec: Exec, after: Sets) {
  require packed.predict(exec) == :runs(after)

  claim after.ambient & ~after.permitted == 0
  claim after.ambient & ~after.inheritable == 0
}

pub proof fn inheritable_and_bounding_are_unchanged(exec: Exec, after: Sets) {
  require packed.predict(exec) == :runs(after)

  claim after.inheritable == exec.thread.sets.inheritable
  claim after.bounding == exec.thread.sets.bounding
}

// Rule 4: effective is the new permitted set or the new ambient set

pub proof fn effective_is_permitted_or_ambient(exec: Exec, after: Sets) {
  require packed.predict(exec) == :runs(after)

  claim after.effective == after.permitted or after.effective == after.ambient
}

// Effective is the permitted set just when the file's effective flag is set, or counts as set.
pub proof fn only_root_or_the_files_flag_raises_effective(exec: Exec, after: Sets) {
  require packed.predict(exec) == :runs(after)

  claim if counted_file(exec).is_effective
      or (is_treated_as_root(exec) and acting_user_is_root(exec)) {
    after.effective == after.permitted
  } else {
    after.effective == after.ambient
  }
}

// Rule 5: a file grants nothing outside the bounding set

pub proof fn only_the_threads_inheritable_set_gets_past_bounding(exec: Exec, after: Sets) {
  require packed.predict(exec) == :runs(after)

  claim after.permitted & ~exec.thread.sets.bounding & ~exec.thread.sets.inheritable == 0
}

// Two execs that differ only in the file's permitted set get the same bits outside bounding.
pub proof fn the_files_permitted_set_never_gets_past_bounding(
  a: Exec,
  b: Exec,
  after_a: Sets,
  after_b: Sets,
) {
  require a.thread == b.thread
  require a.file.has_capabilities == b.file.has_capabilities,
    a.file.inheritable == b.file.inheritable
  require a.file.is_setuid == b.file.is_setuid,
    a.file.is_setgid == b.file.is_setgid,
    a.file.owner == b.file.owner,
    a.file.is_nosuid == b.file.is_nosuid
  require packed.predict(a) == :runs(after_a), packed.predict(b) == :runs(after_b)

  claim (after_a.permitted ^ after_b.permitted) & ~a.thread.sets.bounding == 0
}

// Rule 6: each reason is true, and matches the set

pub proof fn each_rule_matches_its_bit(exec: Exec, after: Sets, name: SetName) {
  require packed.predict(exec) == :runs(after)

  claim every bit in 0..64 {
    has(after.get(name), bit) == reference.rule(exec, name, bit).is_held
  }
}

pub proof fn each_reason_is_true(exec: Exec, after: Sets, name: SetName, bit: Capability) {
  require packed.predict(exec) == :runs(after)

  claim is_true_of(reference.rule(exec, name, bit), exec, after, name, bit)
}

// The report's line on the user ids.
pub proof fn the_reason_about_root_is_true(exec: Exec) {
  claim reference.root_rule(exec).gets_all == is_treated_as_root(exec)
  claim match reference.root_rule(exec) {
    :not_root => not real_user_is_root(exec) and not acting_user_is_root(exec)
    :disabled => has_noroot(exec) and (real_user_is_root(exec) or acting_user_is_root(exec))
    :file_decides => acting_user_is_root(exec)
      and not real_user_is_root(exec)
      and counted_file(exec).has_capabilities
    :effective_root => acting_user_is_root(exec)
    :real_root => real_user_is_root(exec) and not acting_user_is_root(exec)
  }
}

// Of the rules that would permit a capability, the one that's named is the first of ambient, the
// bounding set and the inheritable set.
pub proof fn the_first_rule_that_permits_is_named(exec: Exec, after: Sets, bit: Capability) {
  require packed.predict(exec) == :runs(after), has(after.permitted, bit)

  claim reference.rule(exec, :permitted, bit)
    == if has(after.ambient, bit) {
      Rule.from_ambient
    } else if is_treated_as_root(exec) {
      if has(after.bounding, bit) { Rule.root_bounding } else { Rule.root_inheritable }
    } else if has(exec.file.permitted, bit) and has(after.bounding, bit) {
      Rule.file_permitted
    } else {
      Rule.both_inheritable
    }
}

pub proof fn each_ignored_capability_is_named(exec: Exec, after: Sets, bit: Capability) {
  require packed.predict(exec) == :runs(after)

  claim (reference.rule(exec, :permitted, bit) is :ignored_on_nosuid)
    == (exec.file.is_nosuid
      and (has(exec.file.permitted, bit) or has(exec.file.inheritable, bit))
      and not has(after.permitted, bit)
      and not is_treated_as_root(exec))
}

// Rule 7: there's a warning where Linux differs. Off a nosuid mount, that's only tested.

// Linux runs a nosuid file as an ordinary one. Only clearing ambient makes the tool differ.
pub proof fn a_nosuid_exec_is_ordinary_unless_a_checker_is_warned(exec: Exec) {
  require exec.file.is_nosuid

  spec is_ordinary = packed.predict(exec) == packed.predict(with_ordinary_file(exec))
  claim is_ordinary == (exec.thread.sets.ambient == 0 or not is_privileged(exec.file))
  claim if is_ordinary {
    linux.difference(exec) is none
  } else {
    linux.difference(exec) == :may_keep_ambient
  }
}

// Rule 8: nothing is gained under no_new_privs. launch_guarantees.stet has this for a run of steps,
// and has rule 9.

pub proof fn nothing_is_gained_under_no_new_privs(exec: Exec, after: Sets) {
  require packed.predict(exec) == :runs(after), exec.thread.no_new_privs

  claim after.permitted & ~exec.thread.sets.permitted == 0
}

// Rule 10: a file on a nosuid mount is never refused, and gives no more than an ordinary one

pub proof fn a_nosuid_exec_is_never_refused(exec: Exec) {
  require exec.file.is_nosuid

  claim packed.predict(exec) is :runs(_)
}

// What someone who mounts with nosuid fears: that a file there still gives something.
pub proof fn a_nosuid_file_gives_no_more_than_an_ordinary_one(exec: Exec, name: SetName) {
  require exec.file.is_nosuid

  claim packed.predict(exec) is :runs(after)
    and packed.predict(with_ordinary_file(exec)) is :runs(ordinary)
    and after.get(name) & ~ordinary.get(name) == 0
}

pub proof fn a_nosuid_file_leaves_the_user_that_an_ordinary_one_would(exec: Exec) {
  require exec.file.is_nosuid

  claim reference.effective_user_after(exec)
    == reference.effective_user_after(with_ordinary_file(exec))

  only_a_setuid_bit_or_a_cut_changes_the_effective_user(exec)
  only_a_setuid_bit_or_a_cut_changes_the_effective_user(with_ordinary_file(exec))
}

// Other rules: when an exec is refused

pub proof fn refused_only_if_the_file_would_lack_what_it_needs(exec: Exec) {
  claim (packed.predict(exec) is :refused(_))
    == (counted_file(exec).is_effective and any bit in 0..64 {
      has(exec.file.permitted, bit)
        and not has(exec.thread.sets.bounding, bit)
        and not (has(exec.file.inheritable, bit) and has(exec.thread.sets.inheritable, bit))
    })
}

pub proof fn a_refusal_names_just_what_is_lacking(exec: Exec, missing: Mask) {
  require packed.predict(exec) == :refused(missing)

  claim missing
    == exec.file.permitted
      & ~exec.thread.sets.bounding
      & ~(exec.file.inheritable & exec.thread.sets.inheritable)
}

// Other rules: the new permitted set

pub proof fn root_gets_the_bounding_and_inheritable_sets(exec: Exec, after: Sets) {
  require packed.predict(exec) == :runs(after)
  require is_treated_as_root(exec)

  claim after.permitted == after_cut(exec, granted_to_root(exec))
}

pub proof fn others_get_ambient_and_what_the_file_grants(exec: Exec, after: Sets) {
  require packed.predict(exec) == :runs(after)
  require not is_treated_as_root(exec)

  claim after.permitted == after.ambient | after_cut(exec, granted_by_file(exec))
}

// The harm that someone who hardens a service fears most: a capability that comes from nowhere.
pub proof fn nothing_is_gained_without_root_or_file_capabilities(exec: Exec, after: Sets) {
  require packed.predict(exec) == :runs(after)
  require not counted_file(exec).has_capabilities
  require has_noroot(exec) or not (real_user_is_root(exec) or acting_user_is_root(exec))

  claim after.permitted & ~exec.thread.sets.permitted == 0
}

// Other rules: the secure-bits and the user ids

pub proof fn no_secure_bit_but_noroot_matters(a: Exec, b: Exec) {
  require a.file == b.file, a.thread.sets == b.thread.sets
  require a.thread.real_user == b.thread.real_user,
    a.thread.effective_user == b.thread.effective_user
  require has_noroot(a) == has_noroot(b), a.thread.no_new_privs == b.thread.no_new_privs

  claim packed.predict(a) == packed.predict(b)
}

// Someone who sets noroot relies on this: no user id, not even a setuid file's owner, is special.
pub proof fn under_noroot_no_user_id_matters(a: Exec, b: Exec) {
  require has_noroot(a), has_noroot(b), a.thread.no_new_privs == b.thread.no_new_privs
  require a.thread.sets == b.thread.sets, a.file == File { ..b.file, owner: a.file.owner }

  claim packed.predict(a) == packed.predict(b)
}

pub proof fn only_a_setuid_bit_or_a_cut_changes_the_effective_user(exec: Exec) {
  claim reference.effective_user_after(exec)
    == if after_cut(exec, granted(exec)) != granted(exec) {
      exec.thread.real_user
    } else {
      acting_user(exec)
    }

  spec cut = granted(exec) & ~after_cut(exec, granted(exec))
  prove every bit in 0..64 {
    has(cut, bit) == (reference.rule(exec, :permitted, bit) is :withheld)
  }

  if every bit in 0..64 { not has(cut, bit) } { same_members_are_equal(cut, 0) }
}
