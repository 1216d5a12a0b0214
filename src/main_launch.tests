// The `launch` command: what it prints for its steps, and its exit code.
import server/scenarios { CommandResult, run_command }
import ./exec { Exec }
import ./helpers { mixed_execs }
import ./main {
  arguments_for, as_root, file_arguments, is_rejected_for_no_user, listed, thread_arguments,
  warnings_in, with_tool,
}
import ./reference

fn expect_launch(thread: Str, steps: Str, expected: CommandResult) {
  with_tool(() => {
    expect run_command("launch {thread}", input: steps) == expected
  })
}

// Expects a launch of this one step to fail, for just these reasons.
fn expect_step_fails(thread: Str, step: Str, reasons: [Str]) {
  ran = run_command("launch {thread}", input: step)
  expect ran.exit_code == 1
  expect ran.stderr
    == reasons.map(reason => "execcaps: line 1: {step.cut(' ').0} fails, since {reason}\n").join("")
}

fn check_launch_against_predict(exec: Exec) {
  if is_rejected_for_no_user(exec) { return }
  predicted = run_command("predict {arguments_for(exec)}")
  launched = run_command(
    "launch {thread_arguments(exec.thread)}",
    input: "\nexec{file_arguments(exec.file)}",
  )
  expect launched.exit_code == predicted.exit_code
  expect launched.stderr.lines()
      .filter_map(line => line.strip_prefix("execcaps: line 2: warning: ")?.replace("\n", " "))
    == warnings_in(predicted.stdout.trim_end())

  match reference.predict(exec) {
    :runs(_) => expect launched.stdout.lines().last_items(5) == predicted.stdout.lines()[..5]
    :refused(missing) => {
      expect launched.stdout.starts_with("line 2: exec\n  fails with EPERM\n\n")
      expect launched.stderr.lines()[0].ends_with(": {listed(missing)}")
    }
  }
}

// Launches that run to their end

test "a web server keeps one capability through a change of user" with scenarios {
  steps = """
    # a web server on port 80
    drop all,-net_bind_service
    keep-caps
    user 33
    caps --permitted net_bind_service --inheritable net_bind_service
    raise net_bind_service
    no-new-privs

    exec

    """
  stdout = """
    line 2: drop
      bounding loses all,-net_bind_service
    line 3: keep-caps
    line 4: user
      effective loses all
    line 5: caps
      permitted loses all,-net_bind_service
      inheritable gains net_bind_service
    line 6: raise
      ambient gains net_bind_service
    line 7: no-new-privs
    line 9: exec
      effective gains net_bind_service

    uid 33 euid 33
    permitted    0x0000000000000400
    effective    0x0000000000000400
    inheritable  0x0000000000000400
    bounding     0x0000000000000400
    ambient      0x0000000000000400

    """
  expect_launch(as_root, steps, CommandResult { stdout })
}

test "a launch with no steps prints just the ending" with scenarios {
  stdout = """

    uid 7 euid 8
    permitted    0x0000000000000000
    effective    0x0000000000000000
    inheritable  0x0000000000000000
    bounding     0x000001ffffffffff
    ambient      0x0000000000000000

    """
  expect_launch("--uid 7 --euid 8", each("", "\r\n# nothing"), CommandResult { stdout })
}

test "an exec clears keep_caps, so a later change of user loses everything" with scenarios {
  steps = """
    caps --inheritable net_raw
    raise net_raw
    keep-caps
    exec
    user 1000
    exec --file-inheritable net_raw --file-effective

    """
  stdout = """
    line 1: caps
      inheritable gains net_raw
    line 2: raise
      ambient gains net_raw
    line 3: keep-caps
    line 4: exec
    line 5: user
      permitted loses all
      effective loses all
      ambient loses net_raw
    line 6: exec
      permitted gains net_raw
      effective gains net_raw

    uid 1000 euid 1000
    permitted    0x0000000000002000
    effective    0x0000000000002000
    inheritable  0x0000000000002000
    bounding     0x000001ffffffffff
    ambient      0x0000000000000000

    """
  expect_launch(as_root, steps, CommandResult { stdout })
}

test "secure-bits in decimal or hex keep everything through a change of user" with scenarios {
  stdout = """
    line 1: user

    uid 4294967294 euid 4294967294
    permitted    0x000001ffffffffff
    effective    0x000001ffffffffff
    inheritable  0x0000000000000000
    bounding     0x000001ffffffffff
    ambient      0x0000000000000000

    """
  bits = each("47", "0x02f")
  expect_launch("{as_root} --secure-bits {bits}", "user 4294967294\n", CommandResult { stdout })
}

// Steps that fail

test "a failing step ends the launch, and the ending follows" with scenarios {
  steps = """
    keep-caps
    user 1000
    drop sys_admin
    exec

    """
  stdout = """
    line 1: keep-caps
    line 2: user
      effective loses all
    line 3: drop
      fails with EPERM

    uid 1000 euid 1000
    permitted    0x000001ffffffffff
    effective    0x0000000000000000
    inheritable  0x0000000000000000
    bounding     0x000001ffffffffff
    ambient      0x0000000000000000

    """
  stderr = "execcaps: line 3: drop fails, since changing the bounding set needs setpcap in the effective set\n"
  expect_launch(as_root, steps, CommandResult { exit_code: 1, stdout, stderr })
}

test "a failing caps step changes nothing" with scenarios {
  steps = """
    user 1000
    caps --inheritable kill --effective kill
    caps --permitted net_raw --effective none --inheritable net_raw

    """
  stdout = """
    line 1: user
    line 2: caps
      effective gains kill
      inheritable gains kill
    line 3: caps
      fails with EPERM

    uid 1000 euid 1000
    permitted    0x0000000000002020
    effective    0x0000000000000020
    inheritable  0x0000000000000020
    bounding     0x000001ffffffdfff
    ambient      0x0000000000000000

    """
  stderr = "execcaps: line 3: caps fails, since inheritable can't gain what's outside the bounding set: net_raw\n"
  expect_launch(
    "--uid 1000 --permitted kill,net_raw --bounding all,-net_raw",
    steps,
    CommandResult { exit_code: 1, stdout, stderr },
  )
}

test "a lock lasts through an exec, and a long list is printed from all" with scenarios {
  steps = """
    exec --setgid --file-effective --file-permitted kill,setpcap --setgid --file-effective
    drop 0x1fffff,cap_41
    keep-caps
    exec

    """
  stdout = """
    line 1: exec
      permitted loses all,-kill,-setpcap
      effective loses all,-kill,-setpcap
    line 2: drop
      bounding loses all,-sys_admin,-sys_boot,-sys_nice,-sys_resource,-sys_time,-sys_tty_config,-mknod,-lease,-audit_write,-audit_control,-setfcap,-mac_override,-mac_admin,-syslog,-wake_alarm,-block_suspend,-audit_read,-perfmon,-bpf,-checkpoint_restore
    line 3: keep-caps
      fails with EPERM

    uid 0 euid 0
    permitted    0x0000000000000120
    effective    0x0000000000000120
    inheritable  0x0000000000000000
    bounding     0x000001ffffe00000
    ambient      0x0000000000000000

    """
  stderr = "execcaps: line 3: keep-caps fails, since the keep_caps_locked secure-bit is on\n"
  expect_launch("{as_root} --secure-bits noroot,keep_caps_locked", steps, CommandResult {
    exit_code: 1,
    stdout,
    stderr,
  })
}

test "indented steps with CR LF are followed, up to a raise that's turned off" with scenarios {
  thread = "--uid 1000 --euid 0 --permitted kill,net_raw --inheritable kill "
    + "--secure-bits SECBIT_NO_CAP_AMBIENT_RAISE"
  steps = "  # an indented comment\r\n  user 0\r\nraise kill\r\n"
  stdout = """
    line 2: user
    line 3: raise
      fails with EPERM

    uid 0 euid 0
    permitted    0x0000000000002020
    effective    0x0000000000000000
    inheritable  0x0000000000000020
    bounding     0x000001ffffffffff
    ambient      0x0000000000000000

    """
  stderr = "execcaps: line 3: raise fails, since the no_cap_ambient_raise secure-bit is on\n"
  expect_launch(thread, steps, CommandResult { exit_code: 1, stdout, stderr })
}

test "standard error gives each reason that a step fails, in its own words" with scenarios {
  with_tool(() => {
    expect_step_fails("--uid 7", "user 8", [
      "changing to another user needs setuid in the effective set",
    ])
    expect_step_fails("--uid 7 --secure-bits keep_caps_locked", "keep-caps", [
      "the keep_caps_locked secure-bit is on",
    ])
    expect_step_fails("--uid 7 --secure-bits no_cap_ambient_raise", "raise kill,bpf", [
      "ambient has to be within both permitted and inheritable: kill, bpf",
      "the no_cap_ambient_raise secure-bit is on",
    ])
    expect_step_fails("--uid 7", "caps --permitted kill --effective chown --inheritable bpf", [
      "the permitted set can't grow: kill",
      "effective has to be within the new permitted set: chown",
      "without setpcap in the effective set, inheritable can only gain what's permitted: bpf",
    ])
    expect_step_fails("--uid 7 --bounding none", "exec --file-permitted kill --file-effective", [
      "the file's effective flag is set, and it can't get all of its permitted set: kill",
    ])
  })
}

// no_new_privs

test "a cut by no_new_privs makes the real user effective" with scenarios {
  steps = """
    exec --setuid 0
    caps --permitted kill --effective none
    no-new-privs
    exec

    """
  stdout = """
    line 1: exec
      permitted gains chown,kill,net_raw
      effective gains chown,kill,net_raw
    line 2: caps
      permitted loses chown,net_raw
      effective loses chown,kill,net_raw
    line 3: no-new-privs
    line 4: exec
      effective gains kill

    uid 1000 euid 1000
    permitted    0x0000000000000020
    effective    0x0000000000000020
    inheritable  0x0000000000000000
    bounding     0x0000000000002021
    ambient      0x0000000000000000

    """
  expect_launch("--uid 1000 --bounding chown,kill,net_raw", steps, CommandResult { stdout })
}

test "under no_new_privs a setuid file clears ambient, with a warning" with scenarios {
  steps = """
    exec
    exec --setuid 0

    """
  stdout = """
    line 1: exec
      effective gains kill
    line 2: exec
      permitted loses kill
      effective loses kill
      ambient loses kill

    uid 1000 euid 1000
    permitted    0x0000000000000000
    effective    0x0000000000000000
    inheritable  0x0000000000000020
    bounding     0x000001ffffffffff
    ambient      0x0000000000000000

    """
  stderr = "execcaps: line 2: warning: if the setuid or setgid bit changes no id, Linux keeps the ambient set, "
    + "and these stay permitted and effective: kill\n"
  expect_launch(
    "--uid 1000 --permitted kill --inheritable kill --ambient kill --no-new-privs",
    steps,
    CommandResult { stdout, stderr },
  )
}

// Files on a nosuid mount

test "--nosuid covers only the exec that it's given to, and may be repeated" with scenarios {
  steps = """
    exec --setuid 0 --nosuid
    exec --nosuid --file-permitted net_raw --file-effective --nosuid
    exec --file-permitted net_raw --file-effective

    """
  stdout = """
    line 1: exec
    line 2: exec
    line 3: exec
      permitted gains net_raw
      effective gains net_raw

    uid 1000 euid 1000
    permitted    0x0000000000002000
    effective    0x0000000000002000
    inheritable  0x0000000000000000
    bounding     0x000001ffffffffff
    ambient      0x0000000000000000

    """
  expect_launch("--uid 1000", steps, CommandResult { stdout })
}

test "an exec that's refused elsewhere runs on a nosuid mount, as the same user" with scenarios {
  steps = """
    drop net_raw
    exec --setuid 33 --file-permitted net_raw --file-effective --nosuid
    exec --file-permitted net_raw --file-effective

    """
  stdout = """
    line 1: drop
      bounding loses net_raw
    line 2: exec
      permitted loses net_raw
      effective loses net_raw
    line 3: exec
      fails with EPERM

    uid 0 euid 0
    permitted    0x000001ffffffdfff
    effective    0x000001ffffffdfff
    inheritable  0x0000000000000000
    bounding     0x000001ffffffdfff
    ambient      0x0000000000000000

    """
  stderr = "execcaps: line 3: exec fails, since the file's effective flag is set, and it can't get "
    + "all of its permitted set: net_raw\n"
  expect_launch(as_root, steps, CommandResult { exit_code: 1, stdout, stderr })
}

test "a file on a nosuid mount leaves no_new_privs nothing to cut, so the effective user stays"
    with scenarios {
  steps = """
    exec --file-permitted kill,net_raw --nosuid

    """
  stdout = """
    line 1: exec
      permitted loses kill

    uid 1000 euid 33
    permitted    0x0000000000000000
    effective    0x0000000000000000
    inheritable  0x0000000000000000
    bounding     0x000001ffffffffff
    ambient      0x0000000000000000

    """
  expect_launch("--uid 1000 --euid 33 --permitted kill --no-new-privs", steps, CommandResult {
    stdout,
  })
}

// Generated execs, against `predict`

test "an exec in a launch has predict's sets, warnings and exit code" (exec: Exec) with scenarios {
  with_tool(() => check_launch_against_predict(exec))
}

test "an exec with dense and mixed sets has predict's answer in a launch" with scenarios {
  with_tool(() => for exec in mixed_execs(40, 9) { check_launch_against_predict(exec) })
}
