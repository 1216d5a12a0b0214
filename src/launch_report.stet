// The text that `launch` prints.
import ./exec { Exec, SetName, Sets, Thread }
import ./launch { Fault }
import ./packed
import ./report
import ./script { Line }
import ./set_text

// The output is for standard output, and the messages are for standard error.
pub data Transcript { output: Text = "", messages: List<Text> = [], has_failed: Bool = false }

pub fn describe_launch(start: Thread, lines: [Line]) -> Transcript {
  threads = launch.follow(start, lines.map(line => line.step))
  var transcript = Transcript {}
  for at, line in lines.first_items(threads.size) {
    transcript.add_step(line, threads[at], threads.get(at + 1))
  }

  last = threads[threads.size - 1]
  transcript.output.add("\nuid {last.real_user} euid {last.effective_user}\n")
  transcript.output.add(report.describe_masks(last.sets))
  transcript
}

// There's no thread after a step that fails.
fn Transcript.add_step(edit self, line: Line, before: Thread, after: Thread?) {
  word = script.first_word(line.step)
  @output.add("line {line.number}: {word}\n")
  if after is some(thread) {
    @output.add(describe_changes(before.sets, thread.sets))
  } else {
    @output.add("  fails with EPERM\n")
    @has_failed = true
    for fault in launch.faults(before, line.step) {
      @messages.push("line {line.number}: {word} fails, since {describe_fault(fault)}")
    }
  }

  if line.step is :exec(file) {
    exec = Exec { thread: before, file }
    for warning in report.warnings(exec, packed.predict(exec)) {
      @messages.push("line {line.number}: warning: {warning}")
    }
  }
}

fn describe_changes(before: Sets, after: Sets) -> Text {
  var text = ""
  for name in SetName.all {
    lost = before.get(name) & ~after.get(name)
    gained = after.get(name) & ~before.get(name)
    if lost != 0 {
      text.add("  {name.name} loses {set_text.short_list(lost)}\n")
    }

    if gained != 0 {
      text.add("  {name.name} gains {set_text.short_list(gained)}\n")
    }
  }

  text
}

fn describe_fault(fault: Fault) -> Text {
  if fault.capabilities == 0 { return fault.cause.reason }
  "{fault.cause.reason}: {set_text.spelled_out(fault.capabilities)}"
}
