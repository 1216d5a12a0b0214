// The terms in a Batch's claims, and why a lane's answer is the reference's.
part of packed_batch

// The lane has all that the rules read of this exec.
spec fn Block.holds(self, lane: Lane, exec: Exec) -> Bool {
  file_counts = not exec.file.is_nosuid
  @permitted[lane] == exec.thread.sets.permitted
    and @inheritable[lane] == exec.thread.sets.inheritable
    and @bounding[lane] == exec.thread.sets.bounding
    and @ambient[lane] == exec.thread.sets.ambient
    and @file_permitted[lane] == (if file_counts { exec.file.permitted } else { 0 })
    and @file_inheritable[lane] == (if file_counts { exec.file.inheritable } else { 0 })
    and has(@real_user_is_root, lane) == (exec.thread.real_user == root)
    and has(@effective_user_is_root, lane) == (exec.thread.effective_user == root)
    and has(@has_noroot, lane) == (exec.thread.secure_bits & SecureBit.noroot.mask != 0)
    and has(@no_new_privs, lane) == exec.thread.no_new_privs
    and has(@has_capabilities, lane) == (file_counts and exec.file.has_capabilities)
    and has(@is_effective, lane) == (file_counts and exec.file.is_effective)
    and has(@owner_is_root, lane) == (exec.file.owner == root)
    and has(@is_setuid, lane) == (file_counts and exec.file.is_setuid)
    and has(@clears_ambient, lane)
      == (exec.file.has_capabilities or exec.file.is_setuid or exec.file.is_setgid)
}

// The next five say what Block.predict works out, for one lane.
spec fn Block.becomes_root(self, lane: Lane) -> Bool {
  changes_user = has(@is_setuid, lane) and not has(@no_new_privs, lane)
  if changes_user { has(@owner_is_root, lane) } else { has(@effective_user_is_root, lane) }
}

spec fn Block.gets_all(self, lane: Lane) -> Bool {
  not has(@has_noroot, lane)
    and (has(@real_user_is_root, lane)
      or (@becomes_root(lane) and not has(@has_capabilities, lane)))
}

spec fn Block.raises_permitted(self, lane: Lane) -> Bool {
  has(@is_effective, lane) or (@gets_all(lane) and @becomes_root(lane))
}

spec fn Block.uncut_permitted(self, lane: Lane) -> Mask {
  @from_file(lane)
    | (if has(@clears_ambient, lane) { 0 } else { @ambient[lane] })
    | (if @gets_all(lane) { @bounding[lane] | @inheritable[lane] } else { 0 })
}

spec fn Answers.is_for(self, block: Block, lane: Lane) -> Bool {
  has(@is_refused, lane) == (has(block.is_effective, lane) and block.ungranted(lane) != 0)
    and has(@raises_permitted, lane) == block.raises_permitted(lane)
    and @permitted_or_missing[lane]
      == if has(@is_refused, lane) {
        block.ungranted(lane)
      } else if has(block.no_new_privs, lane) {
        block.uncut_permitted(lane) & block.permitted[lane]
      } else {
        block.uncut_permitted(lane)
      }
}

proof fn lane_agrees(block: Block, answers: Answers, lane: Lane, exec: Exec) {
  claim if block.holds(lane, exec) and answers.is_for(block, lane) {
    answers.outcome(block, lane) == reference.predict(exec)
  }

  if not block.holds(lane, exec) or not answers.is_for(block, lane) { return }
  match answers.outcome(block, lane) {
    :refused(missing) => same_members_are_equal(missing, reference.missing_set(exec))
    :runs(after) => {
      same_members_are_equal(0, reference.missing_set(exec))
      same_members_are_equal(after.permitted, reference.new_set(exec, :permitted))
      same_members_are_equal(after.effective, reference.new_set(exec, :effective))
      same_members_are_equal(after.inheritable, reference.new_set(exec, :inheritable))
      same_members_are_equal(after.bounding, reference.new_set(exec, :bounding))
      same_members_are_equal(after.ambient, reference.new_set(exec, :ambient))
    }
  }
}

// Each lane has the reference's outcome, for whichever exec it holds.
spec fn Answers.are_for(self, block: Block) -> Bool {
  every lane in 0..block_size {
    every exec: Exec {
      if block.holds(lane, exec) { @outcome(block, lane) == reference.predict(exec) }
    }
  }
}
