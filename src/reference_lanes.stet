// Runs the reference's rules for all 64 capabilities side by side, one in each lane of a vector.
// There are no rules in this file.
part of reference

// One fact for each capability, which is true unless it's 0. Rows of Bools are five times slower.
type Row = [u8; 64]

// Even the facts that are the same in every lane are rows, or the rules wouldn't be vectorized.
data FactRows {
  in_permitted: Row,
  in_inheritable: Row,
  in_bounding: Row,
  in_ambient: Row,
  in_file_permitted: Row,
  in_file_inheritable: Row,
  file_has_capabilities: Row,
  file_is_effective: Row,
  file_is_setuid: Row,
  file_is_setgid: Row,
  file_is_nosuid: Row,
  root_gets_all: Row,
  root_is_effective: Row,
  no_new_privs: Row,
}

inline fn members(mask: Mask) -> Row {
  claim every bit in 0..64 { (result[bit] != 0) == has(mask, bit) }

  var row = [u8(0); 64]
  for capability in 0..64 {
    row[capability] = if has(mask, capability) { 255 } else { 0 }
  }

  row
}

inline fn FactRows.of(exec: Exec, no_new_privs: Bool, is_nosuid: Bool) -> FactRows {
  require no_new_privs == exec.thread.no_new_privs, is_nosuid == exec.file.is_nosuid
  claim every bit in 0..64 { result.at(bit) == Facts.of(exec, bit) }

  Exec { thread, file } = exec
  for_root = root_rule(exec)

  FactRows {
    in_permitted: members(thread.sets.permitted),
    in_inheritable: members(thread.sets.inheritable),
    in_bounding: members(thread.sets.bounding),
    in_ambient: members(thread.sets.ambient),
    in_file_permitted: members(file.permitted),
    in_file_inheritable: members(file.inheritable),
    file_has_capabilities: [u8(file.has_capabilities); 64],
    file_is_effective: [u8(file.is_effective); 64],
    file_is_setuid: [u8(file.is_setuid); 64],
    file_is_setgid: [u8(file.is_setgid); 64],
    file_is_nosuid: [u8(is_nosuid); 64],
    root_gets_all: [u8(for_root.gets_all); 64],
    root_is_effective: [u8(for_root is :effective_root); 64],
    no_new_privs: [u8(no_new_privs); 64],
  }
}

inline fn FactRows.at(self, capability: Capability) -> Facts {
  Facts {
    in_permitted: @in_permitted[capability] != 0,
    in_inheritable: @in_inheritable[capability] != 0,
    in_bounding: @in_bounding[capability] != 0,
    in_ambient: @in_ambient[capability] != 0,
    in_file_permitted: @in_file_permitted[capability] != 0,
    in_file_inheritable: @in_file_inheritable[capability] != 0,
    file_has_capabilities: @file_has_capabilities[capability] != 0,
    file_is_effective: @file_is_effective[capability] != 0,
    file_is_setuid: @file_is_setuid[capability] != 0,
    file_is_setgid: @file_is_setgid[capability] != 0,
    file_is_nosuid: @file_is_nosuid[capability] != 0,
    root_gets_all: @root_gets_all[capability] != 0,
    root_is_effective: @root_is_effective[capability] != 0,
    no_new_privs: @no_new_privs[capability] != 0,
  }
}

inline fn FactRows.new_set(self, name: SetName) -> Mask {
  claim every bit in 0..64 { has(result, bit) == @at(bit).rule(name).is_held }

  masks.bitmask_x64(capability => @at(capability).rule(name).is_held)
}

inline fn FactRows.missing_set(self) -> Mask {
  claim every bit in 0..64 { has(result, bit) == @at(bit).is_missing() }

  masks.bitmask_x64(capability => @at(capability).is_missing())
}

inline fn predict_in_lanes(exec: Exec, no_new_privs: Bool, is_nosuid: Bool) -> Outcome {
  require no_new_privs == exec.thread.no_new_privs, is_nosuid == exec.file.is_nosuid
  claim result == predict(exec)

  rows = FactRows.of(exec, no_new_privs, is_nosuid)
  missing = rows.missing_set()
  proof same_members_are_equal(missing, missing_set(exec))
  if missing != 0 { return :refused(missing) }

  after = Sets {
    permitted: rows.new_set(:permitted),
    effective: rows.new_set(:effective),
    inheritable: rows.new_set(:inheritable),
    bounding: rows.new_set(:bounding),
    ambient: rows.new_set(:ambient),
  }

  // Each of the five sets has the same members as the plain loop's.
  proof same_members_are_equal(after.permitted, new_set(exec, :permitted))
  proof same_members_are_equal(after.effective, new_set(exec, :effective))
  proof same_members_are_equal(after.inheritable, new_set(exec, :inheritable))
  proof same_members_are_equal(after.bounding, new_set(exec, :bounding))
  proof same_members_are_equal(after.ambient, new_set(exec, :ambient))
  :runs(after)
}

pub simd fn predict_all(execs: [Exec]) -> List<Outcome> {
  claim result == plain_predict_all(execs)

  // The cut makes the rules a third slower, and nosuid a little more. With the flags as constants,
  // other execs don't pay that.
  execs.map(exec => if exec.file.is_nosuid {
    predict_in_lanes(exec, exec.thread.no_new_privs, true)
  } else if exec.thread.no_new_privs {
    predict_in_lanes(exec, true, false)
  } else {
    predict_in_lanes(exec, false, false)
  })
}
