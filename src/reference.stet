// The reference version. It takes one capability at a time, and finds the rule of capabilities(7)
// that puts it in each set or keeps it out.
part reference_lanes

import masks
import ./capabilities { Capability, Mask, has, only, same_members_are_equal }
import ./exec { Exec, Outcome, SetName, Sets, UserId, root }
import ./secure_bits { SecureBit }

// Why a capability is in a set after exec, or isn't.
pub table Rule            | is_held: Bool | reason: Str {
  unchanged               | true          | "held before, and exec leaves this set alone"
  absent                  | false         | "not held before, and exec never adds to this set"

  ambient_kept            | true          | "kept, since the file isn't privileged"
  cleared_by_capabilities | false         | "cleared, since the file carries capabilities"
  cleared_by_setuid       | false         | "cleared, since the file is setuid"
  cleared_by_setgid       | false         | "cleared, since the file is setgid"

  from_ambient            | true          | "in the new ambient set"
  root_bounding           | true          | "root gets the bounding set"
  root_inheritable        | true          | "root gets the inheritable set"
  file_permitted          | true          | "permitted by the file, and in the bounding set"
  both_inheritable        | true          | "inheritable in both the thread and the file"
  withheld                | false         | "withheld by no_new_privs"
  ignored_on_nosuid       | false         | "in the file, but ignored on a nosuid mount"
  outside_bounding        | false         | "offered, but outside the bounding set"
  only_file_inheritable   | false         | "inheritable in the file, but not in the thread"
  only_thread_inheritable | false         | "inheritable in the thread, but not in the file"
  dropped                 | false         | "permitted before, but nothing carries it across exec"
  not_granted             | false         | "nothing grants it"

  root_effective          | true          | "permitted, and the effective user is root"
  file_effective          | true          | "permitted, and the file's effective flag is set"
  not_raised              | false         | "permitted, but not ambient, and the file has no effective flag"
  flag_ignored            | false         | "permitted, but not ambient, and a nosuid mount ignores the file's effective flag"
  not_permitted           | false         | "not in the new permitted set"
}

// How the user ids count in an exec.
pub table RootRule | gets_all: Bool | reason: Str {
  not_root         | false          | "neither the real nor the new effective user is root"
  disabled         | false          | "the noroot secure-bit turns off root's special treatment"
  file_decides     | false          | "only the effective user is root, so the file's own capabilities apply"
  effective_root   | true           | "the effective user is root, so the file counts as having all capabilities"
  real_root        | true           | "the real user is root, so the file's sets count as full"
}

// The effective user that the new sets are worked out for.
inline fn acting_user(exec: Exec) -> UserId {
  Exec { thread, file } = exec

  // `and` would be a slow branch.
  changes_user = file.is_setuid & (not file.is_nosuid) & (not thread.no_new_privs)
  if changes_user { file.owner } else { thread.effective_user }
}

pub inline fn root_rule(exec: Exec) -> RootRule {
  new_user = acting_user(exec)
  is_real_root = exec.thread.real_user == root
  if not is_real_root and new_user != root { return :not_root }
  if exec.thread.secure_bits & SecureBit.noroot.mask != 0 { return :disabled }
  capabilities_count = exec.file.has_capabilities & (not exec.file.is_nosuid)
  if not is_real_root and capabilities_count { return :file_decides }
  if new_user == root { :effective_root } else { :real_root }
}

// All that the rules need to know about an exec, to decide one capability.
data Facts {
  // Whether the capability is in each of the thread's sets before exec, and in the file's.
  in_permitted: Bool,
  in_inheritable: Bool,
  in_bounding: Bool,
  in_ambient: Bool,
  in_file_permitted: Bool,
  in_file_inheritable: Bool,

  // These are the same for every capability.
  file_has_capabilities: Bool,
  file_is_effective: Bool,
  file_is_setuid: Bool,
  file_is_setgid: Bool,
  file_is_nosuid: Bool,
  root_gets_all: Bool,
  root_is_effective: Bool,
  no_new_privs: Bool,
}

fn Facts.of(exec: Exec, capability: Capability) -> Facts {
  Exec { thread, file } = exec

  Facts {
    in_permitted: has(thread.sets.permitted, capability),
    in_inheritable: has(thread.sets.inheritable, capability),
    in_bounding: has(thread.sets.bounding, capability),
    in_ambient: has(thread.sets.ambient, capability),
    in_file_permitted: has(file.permitted, capability),
    in_file_inheritable: has(file.inheritable, capability),
    file_has_capabilities: file.has_capabilities,
    file_is_effective: file.is_effective,
    file_is_setuid: file.is_setuid,
    file_is_setgid: file.is_setgid,
    file_is_nosuid: file.is_nosuid,
    root_gets_all: root_rule(exec).gets_all,
    root_is_effective: root_rule(exec) is :effective_root,
    no_new_privs: thread.no_new_privs,
  }
}

// The spec has a privileged file clear ambient wherever it is, so a nosuid mount doesn't count
// here.
inline fn Facts.ambient_rule(self) -> Rule {
  if not @in_ambient { return :absent }
  if @file_has_capabilities { return :cleared_by_capabilities }
  if @file_is_setuid { return :cleared_by_setuid }
  if @file_is_setgid { return :cleared_by_setgid }
  :ambient_kept
}

inline fn Facts.permitted_rule(self) -> Rule {
  // Keeping the uncut rule in a local would stop this from being vectorized.
  if @no_new_privs and not @in_permitted and @uncut_permitted_rule().is_held { return :withheld }
  @uncut_permitted_rule()
}

// Decides whether the capability is permitted, before no_new_privs cuts that set down.
inline fn Facts.uncut_permitted_rule(self) -> Rule {
  if @ambient_rule().is_held { return :from_ambient }
  if not @root_gets_all { return @file_rule() }
  if @in_bounding { return :root_bounding }
  if @in_inheritable { return :root_inheritable }
  :outside_bounding
}

// Decides whether the file's own sets make the capability permitted.
inline fn Facts.file_rule(self) -> Rule {
  if @file_is_nosuid and (@in_file_permitted or @in_file_inheritable) { return :ignored_on_nosuid }
  if @in_file_permitted and @in_bounding { return :file_permitted }
  if @in_file_inheritable and @in_inheritable { return :both_inheritable }
  if @in_file_permitted { return :outside_bounding }
  if @in_file_inheritable { return :only_file_inheritable }
  if @in_inheritable { return :only_thread_inheritable }
  if @in_permitted { :dropped } else { :not_granted }
}

inline fn Facts.effective_flag_counts(self) -> Bool { @file_is_effective and not @file_is_nosuid }

inline fn Facts.effective_rule(self) -> Rule {
  if not @permitted_rule().is_held { return :not_permitted }
  if @root_is_effective { return :root_effective }
  if @effective_flag_counts() { return :file_effective }
  if @ambient_rule().is_held { return :from_ambient }
  if @file_is_effective { :flag_ignored } else { :not_raised }
}

inline fn unchanged_rule(was_held: Bool) -> Rule {
  if was_held { :unchanged } else { :absent }
}

inline fn Facts.rule(self, name: SetName) -> Rule {
  match name {
    :permitted => @permitted_rule()
    :effective => @effective_rule()
    :inheritable => unchanged_rule(@in_inheritable)
    :bounding => unchanged_rule(@in_bounding)
    :ambient => @ambient_rule()
  }
}

// A file with the effective flag is assumed not to check what it got, so it needs all that it asks
// for. Linux tests this before it gives root any special treatment.
inline fn Facts.is_missing(self) -> Bool {
  @effective_flag_counts() and @in_file_permitted and not @file_rule().is_held
}

// Returns the rule behind one bit of one set, for an exec that runs.
pub fn rule(exec: Exec, name: SetName, capability: Capability) -> Rule {
  Facts.of(exec, capability).rule(name)
}

pub fn missing_set(exec: Exec) -> Mask {
  claim every bit in 0..64 { has(result, bit) == Facts.of(exec, bit).is_missing() }

  var mask: Mask = 0
  for capability in 0..64 {
    invariant every bit in 0..64 {
      has(mask, bit) == (bit < capability and Facts.of(exec, bit).is_missing())
    }

    if Facts.of(exec, capability).is_missing() { mask |= only(capability) }
  }

  mask
}

pub fn new_set(exec: Exec, name: SetName) -> Mask {
  claim every bit in 0..64 { has(result, bit) == rule(exec, name, bit).is_held }

  var mask: Mask = 0
  for capability in 0..64 {
    invariant every bit in 0..64 {
      has(mask, bit) == (bit < capability and rule(exec, name, bit).is_held)
    }

    if rule(exec, name, capability).is_held { mask |= only(capability) }
  }

  mask
}

pub fn predict(exec: Exec) -> Outcome {
  missing = missing_set(exec)
  if missing != 0 { return :refused(missing) }

  :runs(Sets {
    permitted: new_set(exec, :permitted),
    effective: new_set(exec, :effective),
    inheritable: new_set(exec, :inheritable),
    bounding: new_set(exec, :bounding),
    ambient: new_set(exec, :ambient),
  })
}

// For an exec that runs. Falling back to the real user comes last, so it changes none of the sets.
pub fn effective_user_after(exec: Exec) -> UserId {
  is_cut = any capability in 0..64 { rule(exec, :permitted, capability) is :withheld }
  if is_cut { exec.thread.real_user } else { acting_user(exec) }
}

// predict_all, in reference_lanes.stet, gives the same answers much sooner.
pub fn plain_predict_all(execs: [Exec]) -> List<Outcome> { execs.map(exec => predict(exec)) }
