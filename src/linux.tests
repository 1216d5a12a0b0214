import ./capabilities { only }
import ./exec { File, Sets, Thread }
import ./helpers { on_nosuid, with_no_new_privs }

fn exec_of(file: File, ambient: u64 = 1) -> Exec {
  sets = Sets { permitted: 1, inheritable: 1, ambient }
  Exec { thread: Thread { sets, real_user: 7, effective_user: 8 }, file }
}

test "a policy checker is told when Linux may keep ambient" {
  file = each(
    File { is_setuid: true, owner: 7 },
    File { is_setuid: true, owner: 8 },
    File { is_setgid: true },
  )
  expect difference(exec_of(file)) == :may_keep_ambient
  expect difference(exec_of(file, ambient: 0)) is none
  expect difference(exec_of(File { ..file, has_capabilities: true })) is none
}

test "under no_new_privs, Linux keeps ambient whoever owns a setuid file" {
  exec = exec_of(File { is_setuid: true, owner: each(0, 9), is_setgid: each(false, true) })
  expect difference(exec) is none
  expect difference(with_no_new_privs(exec)) == :may_keep_ambient
  expect difference(with_no_new_privs(exec_of(File {}))) is none
}

test "on a nosuid mount, Linux keeps ambient for any privileged file" {
  file = each(
    File { is_setuid: true, owner: 9 },
    File { is_setgid: true },
    File { has_capabilities: true },
    File { has_capabilities: true, permitted: only(41), is_effective: true },
  )
  expect difference(on_nosuid(exec_of(file))) == :may_keep_ambient
  expect difference(on_nosuid(exec_of(file, ambient: 0))) is none
  expect difference(on_nosuid(exec_of(File {}))) is none
}

test "a policy checker is told when a refusal rests only on bits with no name" {
  file = File { has_capabilities: true, permitted: only(41), is_effective: true }
  expect difference(exec_of(file)) == :ignores_unnamed_bits
  expect difference(exec_of(File { ..file, permitted: only(41) | only(40) })) is none
  expect difference(exec_of(File { ..file, is_effective: false })) is none
}
