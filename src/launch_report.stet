// The text that `launch` prints.
import ./exec { Exec, Outcome, SetName, Sets, Thread }
import ./launch { Fault, Launch }
import ./report
import ./script { Line }
import ./set_text

// The output is for standard output, and the messages are for standard error.
pub data Transcript { output: Text = "", messages: List<Text> = [], has_failed: Bool = false }

pub fn describe_launch(start: Thread, lines: [Line]) -> Transcript {
  Launch { threads, faults } = launch.follow(start, lines.map(line => line.step))
  steps_done = threads.size - 1
  var transcript = Transcript {}
  for at, line in lines[..steps_done] { transcript.add_step(line, threads[at], threads[at + 1]) }

  last = threads[steps_done]
  if lines.get(steps_done) is some(line) { transcript.add_failed_step(line, last, faults) }
  transcript.output.add("\nuid {last.real_user} euid {last.effective_user}\n")
  transcript.output.add(report.describe_masks(last.sets))
  transcript
}

fn Transcript.add_step(edit self, line: Line, before: Thread, after: Thread) {
  @output.add("line {line.number}: {script.first_word(line.step)}\n")
  @output.add(describe_changes(before.sets, after.sets))
  if line.step is :exec(file) {
    @add_warnings(line, Exec { thread: before, file }, :runs(after.sets))
  }
}

fn Transcript.add_failed_step(edit self, line: Line, before: Thread, faults: [Fault]) {
  word = script.first_word(line.step)
  @output.add("line {line.number}: {word}\n  fails with EPERM\n")
  @has_failed = true
  for fault in faults {
    @messages.push("line {line.number}: {word} fails, since {describe_fault(fault)}")
  }

  // A refused exec has just one fault, whose capabilities are the missing ones.
  if line.step is :exec(file) {
    @add_warnings(line, Exec { thread: before, file }, :refused(faults[0].capabilities))
  }
}

fn Transcript.add_warnings(edit self, line: Line, exec: Exec, outcome: Outcome) {
  for warning in report.warnings(exec, outcome) {
    @messages.push("line {line.number}: warning: {warning}")
  }
}

fn describe_changes(before: Sets, after: Sets) -> Text {
  var text = ""
  for name in SetName.all {
    lost = before.get(name) & ~after.get(name)
    gained = after.get(name) & ~before.get(name)
    if lost != 0 {
      text.add("  {name.name} loses {set_text.short_list(lost)}\n")
    }

    if gained != 0 {
      text.add("  {name.name} gains {set_text.short_list(gained)}\n")
    }
  }

  text
}

fn describe_fault(fault: Fault) -> Text {
  if fault.capabilities == 0 { return fault.cause.reason }
  "{fault.cause.reason}: {set_text.spelled_out(fault.capabilities)}"
}
