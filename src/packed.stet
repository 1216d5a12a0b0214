// The packed version, which decides all 64 capabilities at once.
import parallel
import ./capabilities { Mask, same_members_are_equal }
import ./exec { Exec, Outcome, Sets, root }
import ./reference
import ./secure_bits { SecureBit }

// Conditions are joined with & and |, and become masks, since a mixed batch would mispredict
// branches.
inline fn all_if(condition: Bool) -> Mask { u64(0) -% u64(condition) }

pub inline fn predict(exec: Exec) -> Outcome {
  claim result == reference.predict(exec)

  Exec { thread, file } = exec
  before = thread.sets
  file_counts = not file.is_nosuid
  is_effective = file.is_effective & file_counts
  from_file = ((file.permitted & before.bounding) | (file.inheritable & before.inheritable))
    & all_if(file_counts)
  missing = file.permitted & ~from_file & all_if(is_effective)
  proof same_members_are_equal(missing, reference.missing_set(exec))
  if missing != 0 { return :refused(missing) }

  changes_user = file.is_setuid & file_counts & (not thread.no_new_privs)
  becomes_root = (if changes_user { file.owner } else { thread.effective_user }) == root
  gets_all = (thread.secure_bits & SecureBit.noroot.mask == 0)
    & ((thread.real_user == root) | (becomes_root & (not (file.has_capabilities & file_counts))))

  ambient = before.ambient & ~all_if(file.has_capabilities | file.is_setuid | file.is_setgid)
  granted = from_file | ((before.bounding | before.inheritable) & all_if(gets_all))
  permitted = ambient | (granted & (before.permitted | all_if(not thread.no_new_privs)))
  effective = ambient | (permitted & all_if(is_effective | (gets_all & becomes_root)))
  after = Sets { ..before, permitted, effective, ambient }
  proof same_members_are_equal(after.permitted, reference.new_set(exec, :permitted))
  proof same_members_are_equal(after.effective, reference.new_set(exec, :effective))
  proof same_members_are_equal(after.inheritable, reference.new_set(exec, :inheritable))
  proof same_members_are_equal(after.bounding, reference.new_set(exec, :bounding))
  proof same_members_are_equal(after.ambient, reference.new_set(exec, :ambient))
  :runs(after)
}

// A shorter list isn't worth waking other cores for. bench's batches are shorter, so it times one.
const min_parallel_execs = 16_384

// How many execs ahead to ask memory for.
const prefetch_distance = 48

pub fn predict_all(execs: [Exec]) -> List<Outcome> {
  claim result == reference.plain_predict_all(execs)

  if execs.size < min_parallel_execs { return execs.map(exec => predict(exec)) }
  parallel.filled_by(execs.size, at => {
    execs.prefetch(at + prefetch_distance)
    predict(execs[at])
  })
}
