// The `predict` command: the sets and reasons that it prints, and its exit code.
import server/scenarios { CommandResult, run_command }
import ./exec { Exec, SetName }
import ./helpers { mixed_execs }
import ./main {
  all_named, arguments_for, is_rejected_for_no_user, listed, printed_sets, warnings_in, with_tool,
}
import ./reference

const raw = 0x2000  // net_raw

fn expect_prediction(thread: Str, file: Str, stdout: Str) {
  with_tool(() => {
    expect run_command("predict {thread} {file}") == CommandResult { stdout }
  })
}

// Expects the report to list kill first under this line, in this set's section.
fn expect_kill_under(arguments: Str, name: Str, line: Str) {
  section = run_command("predict {arguments}").stdout
      .split_text("\n\n")
      .first_where(part => part.starts_with("{name}\n"))
    else panic("no section")
  expect section.contains("  {line}\n      kill")
}

fn check_against_reference(exec: Exec) {
  if is_rejected_for_no_user(exec) { return }
  ran = run_command("predict {arguments_for(exec)}")
  match reference.predict(exec) {
    :refused(missing) => {
      unwrapped = ran.stdout.cut_text("\n\nwarning: ").0.words().list().join(" ")
      expect (ran.exit_code, ran.stderr) == (1, "")
      expect unwrapped.starts_with("exec fails with EPERM")
      expect unwrapped.ends_with(": {listed(missing)}")
    }
    :runs(after) => {
      expect (ran.exit_code, ran.stderr) == (0, "")
      expect ran.stdout.lines()[..5].map(line => line.words().list().join(" "))
        == SetName.all.map(name => "{name.name} 0x{after.get(name).hex(16)}")

      unbounded = after.permitted & ~exec.thread.sets.bounding
      warning = warnings_in(ran.stdout).first_where(text => text.starts_with("the bounding set"))
      expect (warning is none) == (unbounded == 0)
      expect if warning is some(text) { text.ends_with(": {listed(unbounded)}") }
    }
  }
}

// The sets

test "each of the thread's options reaches the prediction" with scenarios {
  with_tool(() => {
    expect printed_sets("--uid 1000") == [0, 0, 0, all_named, 0]
    expect printed_sets(
      "--uid 7 --permitted 0x1f --effective 0x10 --inheritable 0x27 --bounding 0xf0 --ambient 0x3"
    ) == [3, 3, 0x27, 0xf0, 3]
    expect printed_sets("--uid 0 --bounding net_raw") == [raw, raw, 0, raw, 0]
    expect printed_sets("--uid 0 --euid 7 --bounding net_raw") == [raw, 0, 0, raw, 0]
    expect printed_sets("--uid 7 --euid 0 --bounding net_raw") == [raw, raw, 0, raw, 0]
    expect printed_sets("--uid 0 --secure-bits noroot") == [0, 0, 0, all_named, 0]
  })
}

test "each of the file's options reaches the prediction" with scenarios {
  thread = "--uid 7 --permitted chown --inheritable chown --ambient chown --bounding net_raw"
  with_tool(() => {
    expect printed_sets(thread) == [1, 1, 1, raw, 1]
    expect printed_sets("{thread} --file-permitted net_raw") == [raw, 0, 1, raw, 0]
    expect printed_sets("{thread} --file-permitted net_raw --file-effective")
      == [raw, raw, 1, raw, 0]
    expect printed_sets("{thread} --file-inheritable chown") == [1, 0, 1, raw, 0]
    expect printed_sets("{thread} --setuid 0") == [raw + 1, raw + 1, 1, raw, 0]
    for file in ["--setuid 33", "--setgid", "--file-effective", "--file-permitted none"] {
      expect printed_sets("{thread} {file}") == [0, 0, 1, raw, 0]
    }
  })
}

test "an exec that Linux would refuse exits with 1, and names what's missing" with scenarios {
  with_tool(() => {
    ran = run_command(
      "predict --uid 0 --bounding all,-net_raw --file-permitted net_raw,kill --file-effective"
    )
    expect ran.exit_code == 1
    expect ran.stdout.starts_with("exec fails with EPERM")
    expect ran.stdout.ends_with(":\n  net_raw\n")
  })
}

// The reasons

test "the report gives the rule behind each bit" with scenarios {
  thread = "--uid 1000 --permitted kill --inheritable kill --ambient kill --bounding all,-sys_admin"
  stdout = """
    permitted    0x0000000000002000
    effective    0x0000000000000000
    inheritable  0x0000000000000020
    bounding     0x000001ffffdfffff
    ambient      0x0000000000000000

    user ids: neither the real nor the new effective user is root

    permitted
      + permitted by the file, and in the bounding set
          net_raw
      - offered, but outside the bounding set
          sys_admin
      - inheritable in the thread, but not in the file
          kill
      - nothing grants it
          all others

    effective
      - permitted, but not ambient, and the file has no effective flag
          net_raw
      - not in the new permitted set
          all others

    inheritable
      + held before, and exec leaves this set alone
          kill
      - not held before, and exec never adds to this set
          all others

    bounding
      - not held before, and exec never adds to this set
          sys_admin
      + held before, and exec leaves this set alone
          all others

    ambient
      - cleared, since the file carries capabilities
          kill
      - not held before, and exec never adds to this set
          all others

    """
  expect_prediction(thread, "--file-permitted net_raw,sys_admin", stdout)
}

test "the report says what no_new_privs withholds" with scenarios {
  thread = "--uid 1000 --no-new-privs --permitted kill"
  file = "--file-permitted kill,net_admin,net_raw --file-effective --setuid 0"
  stdout = """
    permitted    0x0000000000000020
    effective    0x0000000000000020
    inheritable  0x0000000000000000
    bounding     0x000001ffffffffff
    ambient      0x0000000000000000

    user ids: neither the real nor the new effective user is root

    permitted
      + permitted by the file, and in the bounding set
          kill
      - withheld by no_new_privs
          net_admin, net_raw
      - nothing grants it
          all others

    effective
      + permitted, and the file's effective flag is set
          kill
      - not in the new permitted set
          all others

    inheritable
      - not held before, and exec never adds to this set
          all

    bounding
      + held before, and exec leaves this set alone
          all

    ambient
      - not held before, and exec never adds to this set
          all

    """
  expect_prediction(thread, file, stdout)
}

// The proofs know a rule by its name, and not by its words. The whole reports in this file have the
// other rules.
test "each rule is printed in its own words" with scenarios {
  ambient = "--uid 7 --permitted kill --inheritable kill --ambient kill"
  both = "--uid 7 --inheritable kill --file-inheritable kill"
  with_tool(() => {
    expect_kill_under(ambient, "ambient", "+ kept, since the file isn't privileged")
    expect_kill_under("{ambient} --setuid 8", "ambient", "- cleared, since the file is setuid")
    expect_kill_under("{ambient} --setgid", "ambient", "- cleared, since the file is setgid")
    expect_kill_under(ambient, "permitted", "+ in the new ambient set")
    expect_kill_under("--uid 0 --bounding kill", "permitted", "+ root gets the bounding set")
    expect_kill_under(
      "--uid 0 --bounding none --inheritable kill",
      "permitted",
      "+ root gets the inheritable set",
    )
    expect_kill_under(both, "permitted", "+ inheritable in both the thread and the file")
    expect_kill_under(
      "--uid 7 --file-inheritable kill",
      "permitted",
      "- inheritable in the file, but not in the thread",
    )
    expect_kill_under(
      "--uid 7 --permitted kill",
      "permitted",
      "- permitted before, but nothing carries it across exec",
    )
    expect_kill_under(
      "--uid 0 --bounding kill",
      "effective",
      "+ permitted, and the effective user is root",
    )
    expect_kill_under(
      "{both} --file-effective",
      "effective",
      "+ permitted, and the file's effective flag is set",
    )
  })
}

test "the report says how the user ids count" with scenarios {
  (arguments, reason) = each(
    ("--uid 0 --secure-bits noroot", "the noroot secure-bit turns off root's special treatment"),
    (
      "--uid 7 --setuid 0 --file-permitted kill",
      "only the effective user is root, so the file's own capabilities apply",
    ),
    (
      "--uid 7 --setuid 0",
      "the effective user is root, so the file counts as having all capabilities",
    ),
    ("--uid 0 --euid 7", "the real user is root, so the file's sets count as full"),
  )
  with_tool(() => {
    expect run_command("predict {arguments}").stdout.contains("\nuser ids: {reason}\n")
  })
}

// Files on a nosuid mount

test "a copy of ping gets nothing on a nosuid mount, and the report says why" with scenarios {
  stdout = """
    permitted    0x0000000000000000
    effective    0x0000000000000000
    inheritable  0x0000000000000000
    bounding     0x000001ffffffffff
    ambient      0x0000000000000000

    user ids: neither the real nor the new effective user is root

    permitted
      - in the file, but ignored on a nosuid mount
          net_raw
      - nothing grants it
          all others

    effective
      - not in the new permitted set
          all

    inheritable
      - not held before, and exec never adds to this set
          all

    bounding
      + held before, and exec leaves this set alone
          all

    ambient
      - not held before, and exec never adds to this set
          all

    """
  expect_prediction("--uid 1000", "--file-permitted net_raw --file-effective --nosuid", stdout)
}

test "both of a file's sets are ignored on a nosuid mount, and the exec isn't refused"
    with scenarios {
  stdout = """
    permitted    0x0000000000000000
    effective    0x0000000000000000
    inheritable  0x000000c000000001
    bounding     0x000001ffffdfffff
    ambient      0x0000000000000000

    user ids: neither the real nor the new effective user is root

    permitted
      - permitted before, but nothing carries it across exec
          kill
      - inheritable in the thread, but not in the file
          perfmon, bpf
      - in the file, but ignored on a nosuid mount
          chown, net_raw, sys_admin
      - nothing grants it
          all others

    effective
      - not in the new permitted set
          all

    inheritable
      + held before, and exec leaves this set alone
          chown, perfmon, bpf
      - not held before, and exec never adds to this set
          all others

    bounding
      - not held before, and exec never adds to this set
          sys_admin
      + held before, and exec leaves this set alone
          all others

    ambient
      - not held before, and exec never adds to this set
          all

    """
  expect_prediction(
    "--uid 1000 --permitted kill --inheritable chown,perfmon,bpf --bounding all,-sys_admin",
    "--file-permitted net_raw,sys_admin --file-inheritable chown --file-effective --nosuid",
    stdout,
  )
}

test "an effective root keeps root's sets and reasons on a nosuid mount" with scenarios {
  stdout = """
    permitted    0x0000000000002020
    effective    0x0000000000002020
    inheritable  0x0000000000000000
    bounding     0x0000000000002020
    ambient      0x0000000000000000

    user ids: the effective user is root, so the file counts as having all capabilities

    permitted
      + root gets the bounding set
          kill, net_raw
      - offered, but outside the bounding set
          all others

    effective
      + permitted, and the effective user is root
          kill, net_raw
      - not in the new permitted set
          all others

    inheritable
      - not held before, and exec never adds to this set
          all

    bounding
      + held before, and exec leaves this set alone
          kill, net_raw
      - not held before, and exec never adds to this set
          all others

    ambient
      - not held before, and exec never adds to this set
          all

    """
  expect_prediction(
    "--uid 1000 --euid 0 --bounding kill,net_raw",
    "--file-permitted net_raw,sys_admin --nosuid",
    stdout,
  )
}

test "a setuid-root file makes nobody root on a nosuid mount" with scenarios {
  stdout = """
    permitted    0x0000000000000000
    effective    0x0000000000000000
    inheritable  0x0000000000000000
    bounding     0x000001ffffffffff
    ambient      0x0000000000000000

    user ids: neither the real nor the new effective user is root

    permitted
      - nothing grants it
          all

    effective
      - not in the new permitted set
          all

    inheritable
      - not held before, and exec never adds to this set
          all

    bounding
      + held before, and exec leaves this set alone
          all

    ambient
      - not held before, and exec never adds to this set
          all

    """
  expect_prediction("--uid 1000", "--setuid 0 --setgid --nosuid", stdout)
}

test "the report tells an effective flag that's ignored from one that isn't there" with scenarios {
  (file, why) = each(
    ("--file-effective --nosuid", "a nosuid mount ignores the file's effective flag"),
    ("--file-permitted kill --nosuid", "the file has no effective flag"),
  )
  stdout = """
    permitted    0x0000000000002020
    effective    0x0000000000000000
    inheritable  0x0000000000000000
    bounding     0x0000000000002020
    ambient      0x0000000000000000

    user ids: the real user is root, so the file's sets count as full

    permitted
      + root gets the bounding set
          kill, net_raw
      - offered, but outside the bounding set
          all others

    effective
      - permitted, but not ambient, and {why}
          kill, net_raw
      - not in the new permitted set
          all others

    inheritable
      - not held before, and exec never adds to this set
          all

    bounding
      + held before, and exec leaves this set alone
          kill, net_raw
      - not held before, and exec never adds to this set
          all others

    ambient
      - not held before, and exec never adds to this set
          all

    """
  expect_prediction("--uid 0 --euid 33 --bounding kill,net_raw", file, stdout)
}

// Generated execs, against the reference

test "any exec that's typed in gets the reference's answer" (exec: Exec) with scenarios {
  with_tool(() => check_against_reference(exec))
}

test "an exec with dense and mixed sets gets the reference's answer" with scenarios {
  with_tool(() => for exec in mixed_execs(60, 7) { check_against_reference(exec) })
}
