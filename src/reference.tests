// The cases of capabilities(7), worked out by hand on four capabilities.
import ./exec { File, Thread }
import ./helpers { on_nosuid, with_no_new_privs }

const user: u32 = 1000
const noroot: u32 = 1

// Capability 0 is ambient, 1 is only permitted, and 3 is inheritable but outside the bounding set.
const before = Sets {
  permitted: 0b0011,
  effective: 0b0010,
  inheritable: 0b1001,
  bounding: 0b0111,
  ambient: 0b0001,
}

fn exec_of(file: File, real_user: u32 = user, effective_user: u32 = user, bits: u32 = 0) -> Exec {
  Exec { thread: Thread { sets: before, real_user, effective_user, secure_bits: bits }, file }
}

fn carrying(permitted: Mask = 0, inheritable: Mask = 0, is_effective: Bool = false) -> File {
  File { has_capabilities: true, permitted, inheritable, is_effective }
}

fn runs(permitted: Mask, effective: Mask, ambient: Mask) -> Outcome {
  :runs(Sets { ..before, permitted, effective, ambient })
}

fn rules(exec: Exec, name: SetName) -> List<Rule> { [0, 1, 2, 3].map(bit => rule(exec, name, bit)) }

test "an ordinary file keeps just the ambient set" {
  exec = exec_of(File {})
  expect predict(exec) == runs(0b0001, 0b0001, 0b0001)
  expect rules(exec, :permitted)
    == [:from_ambient, :dropped, :not_granted, :only_thread_inheritable]
  expect rules(exec, :effective) == [:from_ambient, :not_permitted, :not_permitted, :not_permitted]
  expect rules(exec, :ambient) == [:ambient_kept, :absent, :absent, :absent]
  expect rules(exec, :inheritable) == [:unchanged, :absent, :absent, :unchanged]
  expect rules(exec, :bounding) == [:unchanged, :unchanged, :unchanged, :absent]
}

test "a privileged file clears ambient, even if it grants nothing" {
  (file, why) = each(
    (File { is_setuid: true, owner: 33 }, Rule.cleared_by_setuid),
    (File { is_setuid: true, owner: user }, Rule.cleared_by_setuid),
    (File { is_setgid: true }, Rule.cleared_by_setgid),
    (carrying(), Rule.cleared_by_capabilities),
  )
  expect predict(exec_of(file)) == runs(0, 0, 0)
  expect rule(exec_of(file), :ambient, 0) == why
}

test "the bounding set masks the file's permitted set" {
  exec = exec_of(carrying(permitted: 0b1100))
  expect predict(exec) == runs(0b0100, 0, 0)
  expect rules(exec, :permitted)[2..] == [:file_permitted, :outside_bounding]
  expect rule(exec, :effective, 2) == :not_raised
}

test "the bounding set doesn't mask what both inheritable sets have" {
  exec = exec_of(carrying(inheritable: 0b1100, is_effective: true))
  expect predict(exec) == runs(0b1000, 0b1000, 0)
  expect rules(exec, :permitted)[2..] == [:only_file_inheritable, :both_inheritable]
  expect rule(exec, :effective, 3) == :file_effective
}

test "a file with the effective flag is refused unless it gets all that it permits" {
  id = each(user, root)
  expect predict(exec_of(carrying(0b1100, 0, true), id, id)) == :refused(0b1000)
  expect predict(exec_of(carrying(0b1100, 0b1000, true), id, id)) is :runs(_)
}

test "root gets the bounding and inheritable sets" {
  exec = exec_of(File {}, root, root)
  expect predict(exec) == runs(0b1111, 0b1111, 0b0001)
  expect rules(exec, :permitted)
    == [:from_ambient, :root_bounding, :root_bounding, :root_inheritable]
  expect rule(exec, :permitted, 4) == :outside_bounding
  expect rule(exec, :effective, 1) == :root_effective
  expect predict(exec_of(carrying(0b0100), root, root)) == runs(0b1111, 0b1111, 0)
  expect predict(exec_of(File { is_setuid: true })) == runs(0b1111, 0b1111, 0)
}

test "a permitted bit goes to ambient first, then to the bounding set, and then to inheritable" {
  // All three are inheritable, 0 and 1 are in the bounding set, and 0 is ambient.
  sets = Sets { permitted: 0b001, inheritable: 0b111, bounding: 0b011, ambient: 0b001 }
  thread = Thread { sets, real_user: root, effective_user: root }
  expect rules(Exec { thread, file: File {} }, :permitted)[..3]
    == [:from_ambient, :root_bounding, :root_inheritable]

  ordinary = Thread { sets, real_user: user, effective_user: user }
  expect rules(Exec { thread: ordinary, file: carrying(0b111, 0b111) }, :permitted)[..3]
    == [:file_permitted, :file_permitted, :both_inheritable]
}

test "a real root with another effective user has nothing raised" {
  expect predict(exec_of(File {}, root, user)) == runs(0b1111, 0b0001, 0b0001)
  exec = exec_of(File { is_setuid: true, owner: user }, root, root)
  expect predict(exec) == runs(0b1111, 0, 0)
  expect root_rule(exec) == :real_root
}

test "a setuid-root file with capabilities grants only those" {
  exec = exec_of(File { ..carrying(0b0100), is_setuid: true })
  expect predict(exec) == runs(0b0100, 0, 0)
  expect root_rule(exec) == :file_decides
  expect predict(exec_of(carrying(0b0100), user, root)) == runs(0b0100, 0, 0)
}

test "noroot makes root an ordinary user, and no other secure-bit matters" {
  expect predict(exec_of(File {}, root, root, noroot)) == runs(0b0001, 0b0001, 0b0001)
  expect predict(exec_of(File { is_setuid: true }, bits: noroot)) == runs(0, 0, 0)
  expect root_rule(exec_of(File {}, root, root, noroot)) == :disabled
  expect predict(exec_of(File {}, root, root, ~noroot)) == runs(0b1111, 0b1111, 0b0001)
}

test "no_new_privs cuts permitted down to the old set, and effective follows" {
  exec = with_no_new_privs(exec_of(carrying(0b0110, 0b1000, true)))
  expect predict(exec) == runs(0b0010, 0b0010, 0)
  expect rules(exec, :permitted)
    == [:only_thread_inheritable, :file_permitted, :withheld, :withheld]
  expect rule(exec, :effective, 2) == :not_permitted

  as_root = with_no_new_privs(exec_of(File {}, root, root))
  expect predict(as_root) == runs(0b0011, 0b0011, 0b0001)
  expect rules(as_root, :permitted) == [:from_ambient, :root_bounding, :withheld, :withheld]
  expect rule(as_root, :permitted, 4) == :outside_bounding
}

test "no_new_privs refuses the same execs" {
  expect predict(with_no_new_privs(exec_of(carrying(0b1100, 0, true)))) == :refused(0b1000)
  expect predict(with_no_new_privs(exec_of(carrying(0b0100, 0, true)))) == runs(0, 0, 0)
}

test "under no_new_privs a setuid bit changes no user, but still clears ambient" {
  to_root = with_no_new_privs(exec_of(File { is_setuid: true }))
  expect predict(to_root) == runs(0, 0, 0)
  expect root_rule(to_root) == :not_root

  from_root = with_no_new_privs(exec_of(File { is_setuid: true, owner: 33 }, user, root))
  expect predict(from_root) == runs(0b0011, 0b0011, 0)
  expect root_rule(from_root) == :effective_root
}

test "on a nosuid mount the file's sets grant nothing, and the exec isn't refused" {
  exec = on_nosuid(exec_of(each(carrying(0b1100, 0b0010, true), carrying(0b0110, 0b1000))))
  expect predict(exec) == runs(0, 0, 0)
  expect rules(exec, :permitted)
    == [:only_thread_inheritable, :ignored_on_nosuid, :ignored_on_nosuid, :ignored_on_nosuid]
  expect rules(with_no_new_privs(exec), :permitted) == rules(exec, :permitted)
}

test "on a nosuid mount a setuid bit changes no user" {
  to_root = on_nosuid(exec_of(File { is_setuid: true }))
  expect predict(to_root) == runs(0, 0, 0)
  expect effective_user_after(to_root) == user

  from_root = on_nosuid(exec_of(File { is_setuid: true, owner: 33 }, user, root))
  expect predict(from_root) == runs(0b1111, 0b1111, 0)
  expect effective_user_after(from_root) == root
}

test "on a nosuid mount root is treated as it is for a file without capabilities" {
  file = carrying(0b11100, 0, true)
  exec = on_nosuid(exec_of(file, each(user, root), root))
  expect predict(exec) == runs(0b1111, 0b1111, 0)
  expect root_rule(exec) == :effective_root
  expect rule(exec, :permitted, 4) == :outside_bounding
  expect predict(with_no_new_privs(exec)) == runs(0b0011, 0b0011, 0)
  expect rule(with_no_new_privs(exec), :permitted, 2) == :withheld

  // Only for a real root could the ignored flag have raised anything.
  real_root = on_nosuid(exec_of(file, root, user))
  expect predict(real_root) == runs(0b1111, 0, 0)
  expect rule(real_root, :effective, 2) == :flag_ignored
  expect rule(on_nosuid(exec_of(carrying(0b0100), root, user)), :effective, 2) == :not_raised

  disabled = on_nosuid(exec_of(file, root, root, noroot))
  expect predict(disabled) == runs(0, 0, 0)
  expect rule(disabled, :permitted, 2) == :ignored_on_nosuid
}

test "on a nosuid mount a privileged file still clears ambient, and an ordinary one keeps it" {
  (file, why) = each(
    (File { is_setuid: true, owner: 33 }, Rule.cleared_by_setuid),
    (File { is_setgid: true }, Rule.cleared_by_setgid),
    (carrying(), Rule.cleared_by_capabilities),
  )
  expect predict(on_nosuid(exec_of(file))) == runs(0, 0, 0)
  expect rule(on_nosuid(exec_of(file)), :ambient, 0) == why
  expect predict(on_nosuid(exec_of(File {}))) == runs(0b0001, 0b0001, 0b0001)
}

test "the highest bit follows the same rules" {
  thread = Thread { sets: Sets { bounding: only(63) }, real_user: user, effective_user: user }
  expect predict(Exec { thread, file: carrying(only(63) | only(62)) })
    == :runs(Sets { permitted: only(63), bounding: only(63) })
}

test "the lanes give the plain loops' answers" (execs: List<Exec>) {
  expect predict_all(execs) == plain_predict_all(execs)
}
