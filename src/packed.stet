// The packed version, which decides all 64 capabilities at once.
import ./capabilities { Mask }
import ./exec { Exec, FileCapabilities, Outcome, Sets, noroot, root }
import ./reference

// Conditions become masks and not branches, since a mixed batch would mispredict them.
inline fn all_if(condition: Bool) -> Mask { u64(0) -% u64(condition) }

pub inline fn predict(exec: Exec) -> Outcome {
  tested claim result == reference.predict(exec)

  before = exec.thread.sets
  file = exec.file.capabilities else FileCapabilities {}
  has_capabilities = all_if(exec.file.capabilities is not none)
  is_setuid = all_if(exec.file.is_setuid)
  is_effective = all_if(file.is_effective)

  from_file = (file.permitted & before.bounding) | (file.inheritable & before.inheritable)
  missing = file.permitted & ~from_file & is_effective
  if missing != 0 { return :refused(missing) }

  root_counts = all_if(exec.thread.secure_bits & noroot == 0)
  is_real_root = all_if(exec.thread.real_user == root)
  becomes_root = (is_setuid & all_if(exec.file.owner == root))
    | (~is_setuid & all_if(exec.thread.effective_user == root))
  gets_all = root_counts & (is_real_root | (becomes_root & ~has_capabilities))

  ambient = before.ambient & ~(has_capabilities | is_setuid | all_if(exec.file.is_setgid))
  permitted = from_file | ambient | (gets_all & (before.bounding | before.inheritable))
  effective = ambient | (permitted & (is_effective | (gets_all & becomes_root)))
  :runs(Sets { ..before, permitted, effective, ambient })
}

pub fn predict_all(execs: [Exec]) -> List<Outcome> { execs.map(exec => predict(exec)) }
