// The warnings that `predict` prints, and when it has to print one.
import server/scenarios { run_command }
import ./exec { Exec, File, Outcome, Sets, Thread }
import ./helpers { mixed_execs }
import ./linux
import ./main {
  all_named, arguments_for, is_rejected_for_no_user, printed_sets, warnings_in, with_tool,
}
import ./reference

fn printed_warnings(arguments: Str) -> List<Text> {
  ran = run_command("predict {arguments}")
  expect ran.exit_code == 0
  warnings_in(ran.stdout)
}

// A running kernel's threads only have the capabilities that it knows.
fn with_real_thread(exec: Exec) -> Exec {
  before = exec.thread.sets
  sets = Sets {
    permitted: before.permitted & all_named,
    effective: before.effective & all_named,
    inheritable: before.inheritable & all_named,
    bounding: before.bounding & all_named,
    ambient: before.ambient & all_named,
  }

  Exec { ..exec, thread: Thread { ..exec.thread, sets } }
}

// Linux ignores the bits of a file's sets that it doesn't know, and a setuid or setgid bit that
// changes no id, as none does under no_new_privs. Here the file's group is the thread's own. On a
// nosuid mount, it ignores all of the file's bits and capabilities.
fn outcome_on_linux(exec: Exec) -> Outcome {
  if exec.file.is_nosuid { return reference.predict(Exec { ..exec, file: File {} }) }

  file = File {
    ..exec.file,
    permitted: exec.file.permitted & all_named,
    inheritable: exec.file.inheritable & all_named,
    is_setuid: exec.file.is_setuid
      and exec.file.owner != exec.thread.effective_user
      and not exec.thread.no_new_privs,
    is_setgid: false,
  }

  reference.predict(Exec { ..exec, file })
}

fn check_against_linux(exec: Exec) {
  if is_rejected_for_no_user(exec) { return }
  warnings = warnings_in(run_command("predict {arguments_for(exec)}").stdout)
  is_warned = warnings.any(text => text.contains("Linux"))
  expect is_warned == (linux.difference(exec) is not none)

  on_linux = outcome_on_linux(exec)
  match reference.predict(exec) {
    :refused(_) => expect is_warned == (on_linux is :runs(_))
    :runs(after) => expect is_warned or on_linux == :runs(after)
  }
}

// Each warning

test "a permitted capability outside the bounding set gets a warning" with scenarios {
  thread = "--inheritable bpf --bounding all,-bpf"
  warning = "the bounding set doesn't limit the thread's inheritable set, so these are permitted "
    + "in spite of it: bpf"
  with_tool(() => {
    expect printed_warnings("{thread} --uid 0") == [warning]
    expect printed_warnings("{thread} --uid 7 --file-inheritable bpf") == [warning]
    expect printed_warnings("{thread} --uid 7 --file-permitted bpf").is_empty()
  })
}

test "ambient that's cleared by a bit that may change no id gets a warning" with scenarios {
  thread = "--uid 7 --permitted kill --inheritable kill"
  warning = "if the setuid or setgid bit changes no id, Linux keeps the ambient set, and these "
    + "stay permitted and effective: kill"
  with_tool(() => {
    for file in [
      "--setuid 7",
      "--euid 8 --setuid 8",
      "--euid 8 --setuid 7",
      "--setgid",
      "--no-new-privs --setuid 8",
      "--no-new-privs --setgid",
    ] {
      expect printed_warnings("{thread} --ambient kill {file}") == [warning]
      expect printed_warnings("{thread} {file}").is_empty()
    }

    for file in [
      "",
      "--setuid 8",
      "--setuid 8 --setgid",
      "--setgid --file-effective",
      "--no-new-privs",
      "--no-new-privs --setuid 8 --file-effective",
    ] {
      expect printed_warnings("{thread} --ambient kill {file}".trim()).is_empty()
    }
  })
}

test "ambient that's cleared on a nosuid mount gets a warning" with scenarios {
  thread = "--uid 7 --permitted kill --inheritable kill"
  warning = "on a nosuid mount, Linux keeps the ambient set, and these stay permitted and "
    + "effective: kill"
  with_tool(() => {
    for file in [
      "--setuid 0",
      "--setuid 7",
      "--setgid",
      "--file-permitted kill",
      "--file-effective",
    ] {
      expect printed_sets("{thread} --ambient kill {file} --nosuid") == [0, 0, 0x20, all_named, 0]
      expect printed_warnings("{thread} --ambient kill {file} --nosuid") == [warning]
      expect printed_warnings("{thread} {file} --nosuid").is_empty()
    }

    expect run_command("predict {thread} --ambient kill --nosuid")
      == run_command("predict {thread} --ambient kill")
  })
}

// Linux was seen to run this exec, since it drops the bits of a file's sets that it doesn't know.
test "a refusal that rests only on bits with no name gets a warning" with scenarios {
  warning =
    "Linux ignores a file's capabilities that it doesn't know, so the exec runs on a kernel "
      + "that knows none of these. To predict that, take them out of --file-permitted."
  with_tool(() => {
    ran = run_command("predict --uid 0 --file-permitted net_raw,cap_41 --file-effective")
    expect ran.exit_code == 1
    expect warnings_in(ran.stdout.trim_end()) == [warning]
  })
}

// Generated execs, against a model of Linux

test "a prediction that Linux wouldn't bear out has a warning" (exec: Exec) with scenarios {
  with_tool(() => check_against_linux(with_real_thread(exec)))
}

test "a prediction from dense and mixed sets has a warning if Linux wouldn't bear it out"
    with scenarios {
  with_tool(() => for exec in mixed_execs(100, 8) { check_against_linux(with_real_thread(exec)) })
}
