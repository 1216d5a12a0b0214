// The reference version. It takes one capability at a time, and finds the rule of capabilities(7)
// that puts it in each set or keeps it out. It's written to be read, and isn't fast.
import ./capabilities { Capability, Mask, has, only }
import ./exec { Exec, Outcome, SetName, Sets, noroot, root }

// Why a capability is in a set after exec, or isn't.
pub table Rule            | is_held: Bool | reason: Str {
  unchanged               | true          | "held before, and exec leaves this set alone"
  absent                  | false         | "not held before, and exec never adds to this set"

  ambient_kept            | true          | "kept, since the file isn't privileged"
  cleared_by_capabilities | false         | "cleared, since the file carries capabilities"
  cleared_by_setuid       | false         | "cleared, since the file is setuid"
  cleared_by_setgid       | false         | "cleared, since the file is setgid"

  from_ambient            | true          | "in the new ambient set"
  root_bounding           | true          | "root gets the bounding set"
  root_inheritable        | true          | "root gets the inheritable set"
  file_permitted          | true          | "permitted by the file, and in the bounding set"
  both_inheritable        | true          | "inheritable in both the thread and the file"
  outside_bounding        | false         | "offered, but outside the bounding set"
  only_file_inheritable   | false         | "inheritable in the file, but not in the thread"
  only_thread_inheritable | false         | "inheritable in the thread, but not in the file"
  dropped                 | false         | "permitted before, but nothing carries it across exec"
  not_granted             | false         | "nothing grants it"

  root_effective          | true          | "permitted, and the effective user is root"
  file_effective          | true          | "permitted, and the file's effective flag is set"
  not_raised              | false         | "permitted, but not ambient, and the file has no effective flag"
  not_permitted           | false         | "not in the new permitted set"
}

// How the user ids count in an exec.
pub table RootRule | gets_all: Bool | reason: Str {
  not_root         | false          | "neither the real nor the new effective user is root"
  disabled         | false          | "the noroot secure-bit turns off root's special treatment"
  file_decides     | false          | "only the effective user is root, so the file's own capabilities apply"
  effective_root   | true           | "the effective user is root, so the file counts as having all capabilities"
  real_root        | true           | "the real user is root, so the file's sets count as full"
}

pub fn root_rule(exec: Exec) -> RootRule {
  new_user = if exec.file.is_setuid { exec.file.owner } else { exec.thread.effective_user }
  is_real_root = exec.thread.real_user == root
  if not is_real_root and new_user != root { return :not_root }
  if exec.thread.secure_bits & noroot != 0 { return :disabled }
  if not is_real_root and exec.file.has_capabilities { return :file_decides }
  if new_user == root { :effective_root } else { :real_root }
}

fn ambient_rule(exec: Exec, capability: Capability) -> Rule {
  if not has(exec.thread.sets.ambient, capability) { return :absent }
  if exec.file.has_capabilities { return :cleared_by_capabilities }
  if exec.file.is_setuid { return :cleared_by_setuid }
  if exec.file.is_setgid { return :cleared_by_setgid }
  :ambient_kept
}

fn permitted_rule(exec: Exec, capability: Capability) -> Rule {
  if ambient_rule(exec, capability).is_held { return :from_ambient }
  if not root_rule(exec).gets_all { return file_rule(exec, capability) }
  if has(exec.thread.sets.bounding, capability) { return :root_bounding }
  if has(exec.thread.sets.inheritable, capability) { return :root_inheritable }
  :outside_bounding
}

// Decides whether the file's own sets make the capability permitted.
fn file_rule(exec: Exec, capability: Capability) -> Rule {
  before = exec.thread.sets
  file = exec.file
  is_offered = has(file.permitted, capability)
  file_inherits = has(file.inheritable, capability)
  thread_inherits = has(before.inheritable, capability)

  if is_offered and has(before.bounding, capability) { return :file_permitted }
  if file_inherits and thread_inherits { return :both_inheritable }
  if is_offered { return :outside_bounding }
  if file_inherits { return :only_file_inheritable }
  if thread_inherits { return :only_thread_inheritable }
  if has(before.permitted, capability) { :dropped } else { :not_granted }
}

fn effective_rule(exec: Exec, capability: Capability) -> Rule {
  if not permitted_rule(exec, capability).is_held { return :not_permitted }
  if root_rule(exec) is :effective_root { return :root_effective }
  if exec.file.is_effective { return :file_effective }
  if ambient_rule(exec, capability).is_held { :from_ambient } else { :not_raised }
}

fn unchanged_rule(before: Mask, capability: Capability) -> Rule {
  if has(before, capability) { :unchanged } else { :absent }
}

// Returns the rule behind one bit of one set, for an exec that runs.
pub fn rule(exec: Exec, name: SetName, capability: Capability) -> Rule {
  match name {
    :permitted => permitted_rule(exec, capability)
    :effective => effective_rule(exec, capability)
    :inheritable => unchanged_rule(exec.thread.sets.inheritable, capability)
    :bounding => unchanged_rule(exec.thread.sets.bounding, capability)
    :ambient => ambient_rule(exec, capability)
  }
}

// A file with the effective flag is assumed not to check what it got, so it needs all that it asks
// for. Linux tests this before it gives root any special treatment.
fn is_missing(exec: Exec, capability: Capability) -> Bool {
  file = exec.file
  file.is_effective and has(file.permitted, capability) and not file_rule(exec, capability).is_held
}

pub fn missing_set(exec: Exec) -> Mask {
  claim every bit in 0..64 { has(result, bit) == is_missing(exec, bit) }

  var mask: Mask = 0
  for capability in 0..64 {
    invariant every bit in 0..64 {
      has(mask, bit) == (bit < capability and is_missing(exec, bit))
    }

    if is_missing(exec, capability) { mask |= only(capability) }
  }

  mask
}

pub fn new_set(exec: Exec, name: SetName) -> Mask {
  claim every bit in 0..64 { has(result, bit) == rule(exec, name, bit).is_held }

  var mask: Mask = 0
  for capability in 0..64 {
    invariant every bit in 0..64 {
      has(mask, bit) == (bit < capability and rule(exec, name, bit).is_held)
    }

    if rule(exec, name, capability).is_held { mask |= only(capability) }
  }

  mask
}

pub fn predict(exec: Exec) -> Outcome {
  missing = missing_set(exec)
  if missing != 0 { return :refused(missing) }

  :runs(Sets {
    permitted: new_set(exec, :permitted),
    effective: new_set(exec, :effective),
    inheritable: new_set(exec, :inheritable),
    bounding: new_set(exec, :bounding),
    ambient: new_set(exec, :ambient),
  })
}

pub fn predict_all(execs: [Exec]) -> List<Outcome> { execs.map(exec => predict(exec)) }
