// The command's tests run the real main on a simulated machine. They're in the main_*.tests files,
// and this has what they share, and one test that needs main's private names.
//
// An exec or a step is "refused" with EPERM, and bad input is "rejected".
import system { FakeStdin, FakeStdout }
import server/scenarios { run_command }
import ./capabilities { Mask }
import ./exec { File, SetName, Sets }
import ./names

pub const as_root = "--uid 0 --permitted all --effective all"

pub const all_named = 0x1ff_ffff_ffff

// Running the command

pub fn with_tool(scene: fn()) { scenarios.run(main, autostart: false, scene) }

// Expects the command to be rejected as bad input, and returns what standard error says.
pub fn rejection(arguments: Str, steps: Str = "") -> Text {
  ran = run_command(arguments, steps)
  expect (ran.exit_code, ran.stdout) == (2, "")
  ran.stderr
}

// The permitted, effective, inheritable, bounding and ambient sets that a prediction prints.
pub fn printed_sets(arguments: Str) -> List<Int> {
  ran = run_command("predict {arguments}")
  expect (ran.exit_code, ran.stderr) == (0, "")
  ran.stdout.lines()[..5].map(line => {
    (line.cut_text(" 0x").1 else panic("no mask")).parse_digits(16) else panic("not hex")
  })
}

pub fn warnings_in(output: Str) -> List<Text> {
  output.split_text("\n\n").filter_map(part => part.strip_prefix("warning: ")?.replace("\n", " "))
}

pub fn listed(mask: Mask) -> Text { names.list(mask).join(", ") }

// Typing in a generated exec

pub fn arguments_for(exec: Exec) -> Text {
  thread_arguments(exec.thread) + file_arguments(exec.file)
}

pub fn thread_arguments(thread: Thread) -> Text {
  var text = "--uid {thread.real_user} --euid {thread.effective_user}"
  text.add(" --secure-bits {thread.secure_bits}")
  for name in SetName.all { text.add(" --{name.name} {thread.sets.get(name).hex(16)}") }
  if thread.no_new_privs { text.add(" --no-new-privs") }
  text
}

pub fn file_arguments(file: File) -> Text {
  var text = ""
  if file.has_capabilities {
    text.add(" --file-permitted {file.permitted.hex(16)}")
    text.add(" --file-inheritable {file.inheritable.hex(16)}")
  }

  if file.is_effective { text.add(" --file-effective") }
  if file.is_setuid { text.add(" --setuid {file.owner}") }
  if file.is_setgid { text.add(" --setgid") }
  if file.is_nosuid { text.add(" --nosuid") }
  text
}

// A generated exec may have user id 4294967295, which only a policy checker can ask about. Then
// this expects both commands to reject it.
pub fn is_rejected_for_no_user(exec: Exec) -> Bool {
  Exec { thread, file } = exec
  owner = if file.is_setuid { file.owner } else { 0 }
  if not [thread.real_user, thread.effective_user, owner].has(4_294_967_295) { return false }

  expect rejection("predict {arguments_for(exec)}").contains("0 to 4294967294")
  expect rejection("launch {thread_arguments(thread)}", "exec{file_arguments(file)}")
    .contains("0 to 4294967294")
  true
}

// Losing a message

// Standard error, on a disk that's full for just one write.
shared type FullOnce { failing_write: Int, writes: Int = 0, bytes: List<u8> = [] }

FullOnce is Stderr {
  fn write(edit self, bytes: [u8]) -> Stderr.write {
    @writes += 1
    if @writes == @failing_write { return :failed(:full) }
    @bytes.extend(bytes)
    :done
  }
}

test "a launch exits with 3 if any one message is lost, and still writes its output" {
  // Each exec has a warning, and the raise fails for two reasons.
  (steps, messages, usual_code) =
    each(("", 0, 0), ("exec\nexec\n", 2, 0), ("exec\nraise bpf\n", 3, 1))
  failing_write = each(1..=4)
  start = Thread {
    sets: Sets { inheritable: 0x20 },
    real_user: 0,
    effective_user: 0,
    secure_bits: 0x40,
  }

  with Stdin = FakeStdin.new(steps),
      Stdout = FakeStdout.new(),
      Stderr = FullOnce { failing_write } {
    exit_code = launch(start)
    expect Stdout.out.ends_with("ambient      0x0000000000000000\n")
    if failing_write <= messages {
      expect exit_code == 3
    } else {
      expect (Int(exit_code), Stderr.bytes.count(byte => byte == '\n')) == (usual_code, messages)
    }
  }
}
