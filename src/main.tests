// These tests run the real main on a simulated machine.
import system { FakeStdin, FakeStdout }
import server/scenarios { CommandResult, run_command }
import ./capabilities { Mask }
import ./exec { File, Outcome, SetName, Sets, Thread }
import ./helpers { mixed_execs }
import ./linux
import ./names
import ./reference

pub fn with_tool(scene: fn()) { scenarios.run(main, autostart: false, scene) }

pub const as_root = "--uid 0 --permitted all --effective all"

// Expects the command to be rejected as bad input, and returns what standard error says.
pub fn rejection(arguments: Str, steps: Str = "") -> Text {
  ran = run_command(arguments, steps)
  expect (ran.exit_code, ran.stdout) == (2, "")
  ran.stderr
}

// The permitted, effective, inheritable, bounding and ambient sets that a prediction prints.
fn printed_sets(arguments: Str) -> List<Int> {
  ran = run_command("predict {arguments}")
  expect (ran.exit_code, ran.stderr) == (0, "")
  ran.stdout.lines()[..5].map(line => {
    (line.cut_text(" 0x").1 else panic("no mask")).parse_digits(16) else panic("not hex")
  })
}

const all_named = 0x1ff_ffff_ffff
const raw = 0x2000

test "each of the thread's options reaches the prediction" with scenarios {
  with_tool(() => {
    expect printed_sets("--uid 1000") == [0, 0, 0, all_named, 0]
    expect printed_sets(
      "--uid 7 --permitted 0x1f --effective 0x10 --inheritable 0x27 --bounding 0xf0 --ambient 0x3"
    ) == [3, 3, 0x27, 0xf0, 3]
    expect printed_sets("--uid 0 --bounding net_raw") == [raw, raw, 0, raw, 0]
    expect printed_sets("--uid 0 --euid 7 --bounding net_raw") == [raw, 0, 0, raw, 0]
    expect printed_sets("--uid 7 --euid 0 --bounding net_raw") == [raw, raw, 0, raw, 0]
    expect printed_sets("--uid 0 --secure-bits noroot") == [0, 0, 0, all_named, 0]
  })
}

test "each of the file's options reaches the prediction" with scenarios {
  thread = "--uid 7 --permitted chown --inheritable chown --ambient chown --bounding net_raw"
  with_tool(() => {
    expect printed_sets(thread) == [1, 1, 1, raw, 1]
    expect printed_sets("{thread} --file-permitted net_raw") == [raw, 0, 1, raw, 0]
    expect printed_sets("{thread} --file-permitted net_raw --file-effective")
      == [raw, raw, 1, raw, 0]
    expect printed_sets("{thread} --file-inheritable chown") == [1, 0, 1, raw, 0]
    expect printed_sets("{thread} --setuid 0") == [raw + 1, raw + 1, 1, raw, 0]
    for file in ["--setuid 33", "--setgid", "--file-effective", "--file-permitted none"] {
      expect printed_sets("{thread} {file}") == [0, 0, 1, raw, 0]
    }
  })
}

test "the report gives the rule behind each bit" with scenarios {
  thread = "--uid 1000 --permitted kill --inheritable kill --ambient kill --bounding all,-sys_admin"
  expected = """
    permitted    0x0000000000002000
    effective    0x0000000000000000
    inheritable  0x0000000000000020
    bounding     0x000001ffffdfffff
    ambient      0x0000000000000000

    user ids: neither the real nor the new effective user is root

    permitted
      + permitted by the file, and in the bounding set
          net_raw
      - offered, but outside the bounding set
          sys_admin
      - inheritable in the thread, but not in the file
          kill
      - nothing grants it
          all others

    effective
      - permitted, but not ambient, and the file has no effective flag
          net_raw
      - not in the new permitted set
          all others

    inheritable
      + held before, and exec leaves this set alone
          kill
      - not held before, and exec never adds to this set
          all others

    bounding
      - not held before, and exec never adds to this set
          sys_admin
      + held before, and exec leaves this set alone
          all others

    ambient
      - cleared, since the file carries capabilities
          kill
      - not held before, and exec never adds to this set
          all others

    """
  with_tool(() => {
    expect run_command("predict {thread} --file-permitted net_raw,sys_admin")
      == CommandResult { stdout: expected }
  })
}

test "the report says what no_new_privs withholds" with scenarios {
  thread = "--uid 1000 --no-new-privs --permitted kill"
  file = "--file-permitted kill,net_admin,net_raw --file-effective --setuid 0"
  expected = """
    permitted    0x0000000000000020
    effective    0x0000000000000020
    inheritable  0x0000000000000000
    bounding     0x000001ffffffffff
    ambient      0x0000000000000000

    user ids: neither the real nor the new effective user is root

    permitted
      + permitted by the file, and in the bounding set
          kill
      - withheld by no_new_privs
          net_admin, net_raw
      - nothing grants it
          all others

    effective
      + permitted, and the file's effective flag is set
          kill
      - not in the new permitted set
          all others

    inheritable
      - not held before, and exec never adds to this set
          all

    bounding
      + held before, and exec leaves this set alone
          all

    ambient
      - not held before, and exec never adds to this set
          all

    """
  with_tool(() => {
    expect run_command("predict {thread} {file}") == CommandResult { stdout: expected }
  })
}

fn expect_prediction(thread: Str, file: Str, stdout: Str) {
  with_tool(() => {
    expect run_command("predict {thread} {file}") == CommandResult { stdout }
  })
}

test "a copy of ping gets nothing on a nosuid mount, and the report says why" with scenarios {
  stdout = """
    permitted    0x0000000000000000
    effective    0x0000000000000000
    inheritable  0x0000000000000000
    bounding     0x000001ffffffffff
    ambient      0x0000000000000000

    user ids: neither the real nor the new effective user is root

    permitted
      - in the file, but ignored on a nosuid mount
          net_raw
      - nothing grants it
          all others

    effective
      - not in the new permitted set
          all

    inheritable
      - not held before, and exec never adds to this set
          all

    bounding
      + held before, and exec leaves this set alone
          all

    ambient
      - not held before, and exec never adds to this set
          all

    """
  expect_prediction("--uid 1000", "--file-permitted net_raw --file-effective --nosuid", stdout)
}

test "both of a file's sets are ignored on a nosuid mount, and the exec isn't refused"
    with scenarios {
  stdout = """
    permitted    0x0000000000000000
    effective    0x0000000000000000
    inheritable  0x000000c000000001
    bounding     0x000001ffffdfffff
    ambient      0x0000000000000000

    user ids: neither the real nor the new effective user is root

    permitted
      - permitted before, but nothing carries it across exec
          kill
      - inheritable in the thread, but not in the file
          perfmon, bpf
      - in the file, but ignored on a nosuid mount
          chown, net_raw, sys_admin
      - nothing grants it
          all others

    effective
      - not in the new permitted set
          all

    inheritable
      + held before, and exec leaves this set alone
          chown, perfmon, bpf
      - not held before, and exec never adds to this set
          all others

    bounding
      - not held before, and exec never adds to this set
          sys_admin
      + held before, and exec leaves this set alone
          all others

    ambient
      - not held before, and exec never adds to this set
          all

    """
  expect_prediction(
    "--uid 1000 --permitted kill --inheritable chown,perfmon,bpf --bounding all,-sys_admin",
    "--file-permitted net_raw,sys_admin --file-inheritable chown --file-effective --nosuid",
    stdout,
  )
}

test "an effective root keeps root's sets and reasons on a nosuid mount" with scenarios {
  stdout = """
    permitted    0x0000000000002020
    effective    0x0000000000002020
    inheritable  0x0000000000000000
    bounding     0x0000000000002020
    ambient      0x0000000000000000

    user ids: the effective user is root, so the file counts as having all capabilities

    permitted
      + root gets the bounding set
          kill, net_raw
      - offered, but outside the bounding set
          all others

    effective
      + permitted, and the effective user is root
          kill, net_raw
      - not in the new permitted set
          all others

    inheritable
      - not held before, and exec never adds to this set
          all

    bounding
      + held before, and exec leaves this set alone
          kill, net_raw
      - not held before, and exec never adds to this set
          all others

    ambient
      - not held before, and exec never adds to this set
          all

    """
  expect_prediction(
    "--uid 1000 --euid 0 --bounding kill,net_raw",
    "--file-permitted net_raw,sys_admin --nosuid",
    stdout,
  )
}

test "a setuid-root file makes nobody root on a nosuid mount" with scenarios {
  stdout = """
    permitted    0x0000000000000000
    effective    0x0000000000000000
    inheritable  0x0000000000000000
    bounding     0x000001ffffffffff
    ambient      0x0000000000000000

    user ids: neither the real nor the new effective user is root

    permitted
      - nothing grants it
          all

    effective
      - not in the new permitted set
          all

    inheritable
      - not held before, and exec never adds to this set
          all

    bounding
      + held before, and exec leaves this set alone
          all

    ambient
      - not held before, and exec never adds to this set
          all

    """
  expect_prediction("--uid 1000", "--setuid 0 --setgid --nosuid", stdout)
}

test "the report tells an effective flag that's ignored from one that isn't there" with scenarios {
  (file, why) = each(
    ("--file-effective --nosuid", "a nosuid mount ignores the file's effective flag"),
    ("--file-permitted kill --nosuid", "the file has no effective flag"),
  )
  stdout = """
    permitted    0x0000000000002020
    effective    0x0000000000000000
    inheritable  0x0000000000000000
    bounding     0x0000000000002020
    ambient      0x0000000000000000

    user ids: the real user is root, so the file's sets count as full

    permitted
      + root gets the bounding set
          kill, net_raw
      - offered, but outside the bounding set
          all others

    effective
      - permitted, but not ambient, and {why}
          kill, net_raw
      - not in the new permitted set
          all others

    inheritable
      - not held before, and exec never adds to this set
          all

    bounding
      + held before, and exec leaves this set alone
          kill, net_raw
      - not held before, and exec never adds to this set
          all others

    ambient
      - not held before, and exec never adds to this set
          all

    """
  expect_prediction("--uid 0 --euid 33 --bounding kill,net_raw", file, stdout)
}

// Expects the report to list kill first under this line, in this set's section.
fn expect_reason(arguments: Str, name: Str, line: Str) {
  section = run_command("predict {arguments}").stdout
      .split_text("\n\n")
      .first_where(part => part.starts_with("{name}\n"))
    else panic("no section")
  expect section.contains("  {line}\n      kill")
}

// The proofs know a rule by its name, and not by its words. The reports above have the other rules.
test "each rule is printed in its own words" with scenarios {
  ambient = "--uid 7 --permitted kill --inheritable kill --ambient kill"
  both = "--uid 7 --inheritable kill --file-inheritable kill"
  with_tool(() => {
    expect_reason(ambient, "ambient", "+ kept, since the file isn't privileged")
    expect_reason("{ambient} --setuid 8", "ambient", "- cleared, since the file is setuid")
    expect_reason("{ambient} --setgid", "ambient", "- cleared, since the file is setgid")
    expect_reason(ambient, "permitted", "+ in the new ambient set")
    expect_reason("--uid 0 --bounding kill", "permitted", "+ root gets the bounding set")
    expect_reason(
      "--uid 0 --bounding none --inheritable kill",
      "permitted",
      "+ root gets the inheritable set",
    )
    expect_reason(both, "permitted", "+ inheritable in both the thread and the file")
    expect_reason(
      "--uid 7 --file-inheritable kill",
      "permitted",
      "- inheritable in the file, but not in the thread",
    )
    expect_reason(
      "--uid 7 --permitted kill",
      "permitted",
      "- permitted before, but nothing carries it across exec",
    )
    expect_reason(
      "--uid 0 --bounding kill",
      "effective",
      "+ permitted, and the effective user is root",
    )
    expect_reason(
      "{both} --file-effective",
      "effective",
      "+ permitted, and the file's effective flag is set",
    )
  })
}

test "the report says how the user ids count" with scenarios {
  (arguments, reason) = each(
    ("--uid 0 --secure-bits noroot", "the noroot secure-bit turns off root's special treatment"),
    (
      "--uid 7 --setuid 0 --file-permitted kill",
      "only the effective user is root, so the file's own capabilities apply",
    ),
    (
      "--uid 7 --setuid 0",
      "the effective user is root, so the file counts as having all capabilities",
    ),
    ("--uid 0 --euid 7", "the real user is root, so the file's sets count as full"),
  )
  with_tool(() => {
    expect run_command("predict {arguments}").stdout.contains("\nuser ids: {reason}\n")
  })
}

pub fn warnings_in(output: Str) -> List<Text> {
  output.split_text("\n\n").filter_map(part => part.strip_prefix("warning: ")?.replace("\n", " "))
}

fn printed_warnings(arguments: Str) -> List<Text> {
  ran = run_command("predict {arguments}")
  expect ran.exit_code == 0
  warnings_in(ran.stdout)
}

test "a permitted capability outside the bounding set gets a warning" with scenarios {
  thread = "--inheritable bpf --bounding all,-bpf"
  warning = "the bounding set doesn't limit the thread's inheritable set, so these are permitted "
    + "in spite of it: bpf"
  with_tool(() => {
    expect printed_warnings("{thread} --uid 0") == [warning]
    expect printed_warnings("{thread} --uid 7 --file-inheritable bpf") == [warning]
    expect printed_warnings("{thread} --uid 7 --file-permitted bpf").is_empty()
  })
}

test "ambient that's cleared by a bit that may change no id gets a warning" with scenarios {
  thread = "--uid 7 --permitted kill --inheritable kill"
  warning = "if the setuid or setgid bit changes no id, Linux keeps the ambient set, and these "
    + "stay permitted and effective: kill"
  with_tool(() => {
    for file in [
      "--setuid 7",
      "--euid 8 --setuid 8",
      "--euid 8 --setuid 7",
      "--setgid",
      "--no-new-privs --setuid 8",
      "--no-new-privs --setgid",
    ] {
      expect printed_warnings("{thread} --ambient kill {file}") == [warning]
      expect printed_warnings("{thread} {file}").is_empty()
    }

    for file in [
      "",
      "--setuid 8",
      "--setuid 8 --setgid",
      "--setgid --file-effective",
      "--no-new-privs",
      "--no-new-privs --setuid 8 --file-effective",
    ] {
      expect printed_warnings("{thread} --ambient kill {file}".trim()).is_empty()
    }
  })
}

test "ambient that's cleared on a nosuid mount gets a warning" with scenarios {
  thread = "--uid 7 --permitted kill --inheritable kill"
  warning = "on a nosuid mount, Linux keeps the ambient set, and these stay permitted and "
    + "effective: kill"
  with_tool(() => {
    for file in [
      "--setuid 0",
      "--setuid 7",
      "--setgid",
      "--file-permitted kill",
      "--file-effective",
    ] {
      expect printed_sets("{thread} --ambient kill {file} --nosuid") == [0, 0, 0x20, all_named, 0]
      expect printed_warnings("{thread} --ambient kill {file} --nosuid") == [warning]
      expect printed_warnings("{thread} {file} --nosuid").is_empty()
    }

    expect run_command("predict {thread} --ambient kill --nosuid")
      == run_command("predict {thread} --ambient kill")
  })
}

test "an exec that Linux would refuse exits with 1, and names what's missing" with scenarios {
  with_tool(() => {
    ran = run_command(
      "predict --uid 0 --bounding all,-net_raw --file-permitted net_raw,kill --file-effective"
    )
    expect ran.exit_code == 1
    expect ran.stdout.starts_with("exec fails with EPERM")
    expect ran.stdout.ends_with(":\n  net_raw\n")
  })
}

// Linux was seen to run this exec, since it drops the bits of a file's sets that it doesn't know.
test "a refusal that rests only on bits with no name gets a warning" with scenarios {
  warning =
    "Linux ignores a file's capabilities that it doesn't know, so the exec runs on a kernel "
      + "that knows none of these. To predict that, take them out of --file-permitted."
  with_tool(() => {
    ran = run_command("predict --uid 0 --file-permitted net_raw,cap_41 --file-effective")
    expect ran.exit_code == 1
    expect warnings_in(ran.stdout.trim_end()) == [warning]
  })
}

pub fn arguments_for(exec: Exec) -> Text {
  thread_arguments(exec.thread) + file_arguments(exec.file)
}

pub fn thread_arguments(thread: Thread) -> Text {
  var text = "--uid {thread.real_user} --euid {thread.effective_user}"
  text.add(" --secure-bits {thread.secure_bits}")
  for name in SetName.all { text.add(" --{name.name} {thread.sets.get(name).hex(16)}") }
  if thread.no_new_privs { text.add(" --no-new-privs") }
  text
}

pub fn file_arguments(file: File) -> Text {
  var text = ""
  if file.has_capabilities {
    text.add(" --file-permitted {file.permitted.hex(16)}")
    text.add(" --file-inheritable {file.inheritable.hex(16)}")
  }

  if file.is_effective { text.add(" --file-effective") }
  if file.is_setuid { text.add(" --setuid {file.owner}") }
  if file.is_setgid { text.add(" --setgid") }
  if file.is_nosuid { text.add(" --nosuid") }
  text
}

pub fn listed(mask: Mask) -> Text { names.list(mask).join(", ") }

// A generated exec may have user id 4294967295, which only a policy checker can ask about. Then
// this expects both commands to reject it.
pub fn is_rejected_for_no_user(exec: Exec) -> Bool {
  Exec { thread, file } = exec
  owner = if file.is_setuid { file.owner } else { 0 }
  if not [thread.real_user, thread.effective_user, owner].has(4_294_967_295) { return false }

  expect rejection("predict {arguments_for(exec)}").contains("0 to 4294967294")
  expect rejection("launch {thread_arguments(thread)}", "exec{file_arguments(file)}")
    .contains("0 to 4294967294")
  true
}

fn check_command(exec: Exec) {
  if is_rejected_for_no_user(exec) { return }
  ran = run_command("predict {arguments_for(exec)}")
  match reference.predict(exec) {
    :refused(missing) => {
      unwrapped = ran.stdout.cut_text("\n\nwarning: ").0.words().list().join(" ")
      expect (ran.exit_code, ran.stderr) == (1, "")
      expect unwrapped.starts_with("exec fails with EPERM")
      expect unwrapped.ends_with(": {listed(missing)}")
    }
    :runs(after) => {
      expect (ran.exit_code, ran.stderr) == (0, "")
      expect ran.stdout.lines()[..5].map(line => line.words().list().join(" "))
        == SetName.all.map(name => "{name.name} 0x{after.get(name).hex(16)}")

      unbounded = after.permitted & ~exec.thread.sets.bounding
      warning = warnings_in(ran.stdout).first_where(text => text.starts_with("the bounding set"))
      expect (warning is none) == (unbounded == 0)
      expect if warning is some(text) { text.ends_with(": {listed(unbounded)}") }
    }
  }
}

test "any exec that's typed in gets the reference's answer" (exec: Exec) with scenarios {
  with_tool(() => check_command(exec))
}

test "so do execs whose sets are dense and mixed" with scenarios {
  with_tool(() => for exec in mixed_execs(60, 7) { check_command(exec) })
}

// A running kernel's threads only have the capabilities that it knows.
fn with_real_thread(exec: Exec) -> Exec {
  before = exec.thread.sets
  sets = Sets {
    permitted: before.permitted & all_named,
    effective: before.effective & all_named,
    inheritable: before.inheritable & all_named,
    bounding: before.bounding & all_named,
    ambient: before.ambient & all_named,
  }

  Exec { ..exec, thread: Thread { ..exec.thread, sets } }
}

// Linux ignores the bits of a file's sets that it doesn't know, and a setuid or setgid bit that
// changes no id, as none does under no_new_privs. Here the file's group is the thread's own. On a
// nosuid mount, it ignores all of the file's bits and capabilities.
fn outcome_on_linux(exec: Exec) -> Outcome {
  if exec.file.is_nosuid { return reference.predict(Exec { ..exec, file: File {} }) }

  file = File {
    ..exec.file,
    permitted: exec.file.permitted & all_named,
    inheritable: exec.file.inheritable & all_named,
    is_setuid: exec.file.is_setuid
      and exec.file.owner != exec.thread.effective_user
      and not exec.thread.no_new_privs,
    is_setgid: false,
  }

  reference.predict(Exec { ..exec, file })
}

fn check_against_linux(exec: Exec) {
  if is_rejected_for_no_user(exec) { return }
  warnings = warnings_in(run_command("predict {arguments_for(exec)}").stdout)
  is_warned = warnings.any(text => text.contains("Linux"))
  expect is_warned == (linux.difference(exec) is not none)

  on_linux = outcome_on_linux(exec)
  match reference.predict(exec) {
    :refused(_) => expect is_warned == (on_linux is :runs(_))
    :runs(after) => expect is_warned or on_linux == :runs(after)
  }
}

test "a prediction that Linux wouldn't bear out has a warning" (exec: Exec) with scenarios {
  with_tool(() => check_against_linux(with_real_thread(exec)))
}

test "so it has when the sets are dense and mixed" with scenarios {
  with_tool(() => for exec in mixed_execs(100, 8) { check_against_linux(with_real_thread(exec)) })
}

// Standard error, on a disk that's full for just one write.
shared type FullOnce { failing_write: Int, writes: Int = 0, bytes: List<u8> = [] }

FullOnce is Stderr {
  fn write(edit self, bytes: [u8]) -> Stderr.write {
    @writes += 1
    if @writes == @failing_write { return :failed(:full) }
    @bytes.extend(bytes)
    :done
  }
}

test "a launch exits with 3 if any one message is lost, and still writes its output" {
  // Each exec has a warning, and the raise fails for two reasons.
  (steps, messages, usual_code) =
    each(("", 0, 0), ("exec\nexec\n", 2, 0), ("exec\nraise bpf\n", 3, 1))
  failing_write = each(1..=4)
  start = Thread {
    sets: Sets { inheritable: 0x20 },
    real_user: 0,
    effective_user: 0,
    secure_bits: 0x40,
  }

  with Stdin = FakeStdin.new(steps),
      Stdout = FakeStdout.new(),
      Stderr = FullOnce { failing_write } {
    exit_code = launch(start)
    expect Stdout.out.ends_with("ambient      0x0000000000000000\n")
    if failing_write <= messages {
      expect exit_code == 3
    } else {
      expect (Int(exit_code), Stderr.bytes.count(byte => byte == '\n')) == (usual_code, messages)
    }
  }
}
