// Where Linux is known to differ from a prediction. The command warns of each, and a policy checker
// can ask.
import ./exec { Exec, Outcome }
import ./names { all_named }
import ./packed

pub type Difference =
  // Ambient is only cleared by a setuid or setgid bit that may change no id, or by a file on a
  // nosuid mount.
  | may_keep_ambient
  | ignores_unnamed_bits  // The exec is only refused for capabilities that have no name.

// An exec never has both, since only a file whose capabilities count can be refused.
pub fn difference(exec: Exec) -> Difference? {
  if may_keep_ambient(exec) { :may_keep_ambient } else { refusal_difference(packed.predict(exec)) }
}

// For a caller that already has the outcome. `difference` is faster for not always working it out.
pub fn difference_from(exec: Exec, outcome: Outcome) -> Difference? {
  claim if outcome == packed.predict(exec) { result == difference(exec) }

  if may_keep_ambient(exec) { :may_keep_ambient } else { refusal_difference(outcome) }
}

fn refusal_difference(outcome: Outcome) -> Difference? {
  :refused(missing) = outcome else return none
  if missing & all_named == 0 { :ignores_unnamed_bits } else { none }
}

// Group ids aren't an input, so any setgid bit may be one that changes nothing.
fn may_keep_ambient(exec: Exec) -> Bool {
  Exec { thread, file } = exec
  if thread.sets.ambient == 0 { return false }
  if file.is_nosuid {
    return file.has_capabilities or file.is_setuid or file.is_setgid
  }

  is_own_file = file.owner == thread.real_user or file.owner == thread.effective_user
  may_keep_user = is_own_file or thread.no_new_privs
  may_change_no_id = if file.is_setuid { may_keep_user } else { file.is_setgid }
  not file.has_capabilities and may_change_no_id
}
