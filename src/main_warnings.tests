// The warnings that `predict` prints, and when it has to print one.
import server/scenarios { CommandResult, run_command }
import ./exec { Exec, File, Outcome, Sets, Thread }
import ./helpers { mixed_execs }
import ./linux
import ./main {
  all_named, arguments_for, is_rejected_for_no_user, printed_sets, warnings_in, with_tool,
}
import ./reference

fn printed_warnings(arguments: Str) -> List<Text> {
  ran = run_command("predict {arguments}")
  expect ran.exit_code == 0
  warnings_in(ran.stdout)
}

// A running kernel's threads only have the capabilities that it knows.
fn with_real_thread(exec: Exec) -> Exec {
  before = exec.thread.sets
  sets = Sets {
    permitted: before.permitted & all_named,
    effective: before.effective & all_named,
    inheritable: before.inheritable & all_named,
    bounding: before.bounding & all_named,
    ambient: before.ambient & all_named,
  }

  Exec { ..exec, thread: Thread { ..exec.thread, sets } }
}

// Linux ignores the bits of a file's sets that it doesn't know, and a setuid or setgid bit that
// changes no id, as none does under no_new_privs. Here the file's group is the thread's own. On a
// nosuid mount, it ignores all of the file's bits and capabilities.
fn outcome_on_linux(exec: Exec) -> Outcome {
  if exec.file.is_nosuid { return reference.predict(Exec { ..exec, file: File {} }) }

  file = File {
    ..exec.file,
    permitted: exec.file.permitted & all_named,
    inheritable: exec.file.inheritable & all_named,
    is_setuid: exec.file.is_setuid
      and exec.file.owner != exec.thread.effective_user
      and not exec.thread.no_new_privs,
    is_setgid: false,
  }

  reference.predict(Exec { ..exec, file })
}

fn check_against_linux(exec: Exec) {
  if is_rejected_for_no_user(exec) { return }
  warnings = warnings_in(run_command("predict {arguments_for(exec)}").stdout)
  is_warned = warnings.any(text => text.contains("Linux"))
  expect is_warned == (linux.difference(exec) is not none)

  on_linux = outcome_on_linux(exec)
  match reference.predict(exec) {
    :refused(_) => expect is_warned == (on_linux is :runs(_))
    :runs(after) => expect is_warned or on_linux == :runs(after)
  }
}

// Each warning

test "a permitted capability outside the bounding set gets a warning" with scenarios {
  thread = "--inheritable bpf --bounding all,-bpf"
  warning = "the bounding set doesn't limit the thread's inheritable set, so these are permitted "
    + "in spite of it: bpf"
  with_tool(() => {
    expect printed_warnings("{thread} --uid 0") == [warning]
    expect printed_warnings("{thread} --uid 7 --file-inheritable bpf") == [warning]
    expect printed_warnings("{thread} --uid 7 --file-permitted bpf").is_empty()
  })
}

test "ambient that's cleared by a bit that may change no id gets a warning" with scenarios {
  thread = "--uid 7 --permitted kill --inheritable kill"
  warning = "if the setuid or setgid bit changes no id, Linux keeps the ambient set, and these "
    + "stay permitted and effective: kill"
  with_tool(() => {
    for file in [
      "--setuid 7",
      "--euid 8 --setuid 8",
      "--euid 8 --setuid 7",
      "--setgid",
      "--no-new-privs --setuid 8",
      "--no-new-privs --setgid",
    ] {
      expect printed_warnings("{thread} --ambient kill {file}") == [warning]
      expect printed_warnings("{thread} {file}").is_empty()
    }

    for file in [
      "",
      "--setuid 8",
      "--setuid 8 --setgid",
      "--setgid --file-effective",
      "--no-new-privs",
      "--no-new-privs --setuid 8 --file-effective",
    ] {
      expect printed_warnings("{thread} --ambient kill {file}".trim()).is_empty()
    }
  })
}

test "ambient that's cleared on a nosuid mount gets a warning" with scenarios {
  thread = "--uid 7 --permitted kill --inheritable kill"
  warning = "on a nosuid mount, Linux keeps the ambient set, and these stay permitted and "
    + "effective: kill"
  with_tool(() => {
    for file in [
      "--setuid 0",
      "--setuid 7",
      "--setgid",
      "--file-permitted kill",
      "--file-effective",
    ] {
      expect printed_sets("{thread} --ambient kill {file} --nosuid") == [0, 0, 0x20, all_named, 0]
      expect printed_warnings("{thread} --ambient kill {file} --nosuid") == [warning]
      expect printed_warnings("{thread} {file} --nosuid").is_empty()
    }

    expect run_command("predict {thread} --ambient kill --nosuid")
      == run_command("predict {thread} --ambient kill")
  })
}

// Linux was seen to run this exec, since it drops the bits of a file's sets that it doesn't know.
test "a refusal that rests only on bits with no name gets a warning" with scenarios {
  warning =
    "Linux ignores a file's capabilities that it doesn't know, so the exec runs on a kernel "
      + "that knows none of these. To predict that, take them out of --file-permitted."
  with_tool(() => {
    ran = run_command("predict --uid 0 --file-permitted net_raw,cap_41 --file-effective")
    expect ran.exit_code == 1
    expect warnings_in(ran.stdout.trim_end()) == [warning]
  })
}

// Where a warning goes in the report

test "a warning follows a refusal" with scenarios {
  thread = "--uid 1000"
  file = "--file-permitted net_raw,cap_41 --file-effective"
  stdout = """
    exec fails with EPERM, and the thread keeps the sets that it had.
    The file's effective flag is set, so it needs all of its permitted set. These are outside the
    bounding set, and aren't inheritable in both the thread and the file:
      cap_41

    warning: Linux ignores a file's capabilities that it doesn't know, so the exec runs on a kernel that
    knows none of these. To predict that, take them out of --file-permitted.

    """
  with_tool(() => {
    expect run_command("predict {thread} {file}") == CommandResult { exit_code: 1, stdout }
  })
}

test "a warning about the bounding set comes between the sets and their reasons" with scenarios {
  thread = "--uid 1000 --inheritable CAP_BPF --bounding 0000017fffffffff"
  file = "--file-inheritable cap_39 --file-effective"
  stdout = """
    permitted    0x0000008000000000
    effective    0x0000008000000000
    inheritable  0x0000008000000000
    bounding     0x0000017fffffffff
    ambient      0x0000000000000000

    warning: the bounding set doesn't limit the thread's inheritable set, so these are permitted in
    spite of it: bpf

    user ids: neither the real nor the new effective user is root

    permitted
      + inheritable in both the thread and the file
          bpf
      - nothing grants it
          all others

    effective
      + permitted, and the file's effective flag is set
          bpf
      - not in the new permitted set
          all others

    inheritable
      + held before, and exec leaves this set alone
          bpf
      - not held before, and exec never adds to this set
          all others

    bounding
      - not held before, and exec never adds to this set
          bpf
      + held before, and exec leaves this set alone
          all others

    ambient
      - not held before, and exec never adds to this set
          all

    """
  with_tool(() => {
    expect run_command("predict {thread} {file}") == CommandResult { stdout }
  })
}

test "a warning about ambient comes between the sets and their reasons" with scenarios {
  thread = "--uid 1000 --permitted kill --inheritable kill --ambient kill"
  file = "--setgid --nosuid"
  stdout = """
    permitted    0x0000000000000000
    effective    0x0000000000000000
    inheritable  0x0000000000000020
    bounding     0x000001ffffffffff
    ambient      0x0000000000000000

    warning: on a nosuid mount, Linux keeps the ambient set, and these stay permitted and effective:
    kill

    user ids: neither the real nor the new effective user is root

    permitted
      - inheritable in the thread, but not in the file
          kill
      - nothing grants it
          all others

    effective
      - not in the new permitted set
          all

    inheritable
      + held before, and exec leaves this set alone
          kill
      - not held before, and exec never adds to this set
          all others

    bounding
      + held before, and exec leaves this set alone
          all

    ambient
      - cleared, since the file is setgid
          kill
      - not held before, and exec never adds to this set
          all others

    """
  with_tool(() => {
    expect run_command("predict {thread} {file}") == CommandResult { stdout }
  })
}

// Generated execs, against a model of Linux

test "a prediction that Linux wouldn't bear out has a warning" (exec: Exec) with scenarios {
  with_tool(() => check_against_linux(with_real_thread(exec)))
}

test "a prediction from dense and mixed sets has a warning if Linux wouldn't bear it out"
    with scenarios {
  with_tool(() => for exec in mixed_execs(100, 8) { check_against_linux(with_real_thread(exec)) })
}
