// The packed version, which decides all 64 capabilities at once.
import ./capabilities { Mask }
import ./exec { Exec, Outcome, Sets, noroot, root }
import ./reference

// Conditions are joined with & and |, and become masks, since a mixed batch would mispredict
// branches.
inline fn all_if(condition: Bool) -> Mask { u64(0) -% u64(condition) }

pub inline fn predict(exec: Exec) -> Outcome {
  tested claim result == reference.predict(exec)

  Exec { thread, file } = exec
  before = thread.sets
  from_file = (file.permitted & before.bounding) | (file.inheritable & before.inheritable)
  missing = file.permitted & ~from_file & all_if(file.is_effective)
  if missing != 0 { return :refused(missing) }

  becomes_root = (if file.is_setuid { file.owner } else { thread.effective_user }) == root
  gets_all = (thread.secure_bits & noroot == 0)
    & ((thread.real_user == root) | (becomes_root & (not file.has_capabilities)))

  ambient = before.ambient & ~all_if(file.has_capabilities | file.is_setuid | file.is_setgid)
  permitted = from_file | ambient | ((before.bounding | before.inheritable) & all_if(gets_all))
  effective = ambient | (permitted & all_if(file.is_effective | (gets_all & becomes_root)))
  :runs(Sets { ..before, permitted, effective, ambient })
}

pub fn predict_all(execs: [Exec]) -> List<Outcome> { execs.map(exec => predict(exec)) }
