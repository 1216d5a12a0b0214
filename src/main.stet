// execcaps: predicts the capabilities that a Linux thread holds after an exec, or a whole launch.
must be proved

import cli
import io
import ./bench
import ./exec { Exec, Thread, is_valid_user }
import ./launch_report
import ./options { Command }
import ./packed
import ./report
import ./script { Line, Malformed }
import ./value_errors

const exit_refused: u8 = 1
const exit_bad_input: u8 = 2
const exit_output_lost: u8 = 3

// NOTES.md's rule 11: nothing is predicted for a user who can't exist.
claim before predict(exec) {
  exec.thread.has_valid_users() and is_valid_user(exec.file.owner)
}

claim before launch_report.describe_launch(start, lines) {
  start.has_valid_users() and every line in lines { line.step.has_valid_users() }
}

fn predict(exec: Exec) -> u8 {
  match packed.predict(exec) {
    :runs(after) => {
      io.write_stdout(report.describe_run(exec, after))
      0
    }
    :refused(missing) => {
      io.write_stdout(report.describe_refusal(exec, missing))
      exit_refused
    }
  }
}

fn read_lines() -> List<Line> {
  var lines = List<Line>(), number = 0
  io.each_stdin_line(bytes => {
    number += 1
    if script.read_line(number, bytes) is some(line) { lines.push(line) }
  })

  lines
}

// Every line is read first, since a malformed one anywhere means no output.
fn launch(start: Thread) -> u8 {
  // NOTES.md's rule 12: a launch that exits with 0 or 1 has written every message that it had.
  claim if succeeds and result <= 1 {
    any launch_report.describe_launch(_, _) returned transcript {
      every message in transcript.messages {
        Stderr.write("execcaps: {message}\n".bytes) returned :done
      }
    }
  }

  lines = read_lines() catch e {
    return match e {
      Malformed(bad) => io.report(exit_bad_input, "execcaps: line {bad.line_number}: {bad.problem}")
      io.Error(reason) => io.report(exit_bad_input, "execcaps: the steps can't be read: {reason}")
    }
  }

  transcript = launch_report.describe_launch(start, lines)
  io.write_stdout(transcript.output)
  for at, message in transcript.messages {
    invariant every earlier in transcript.messages[..at] {
      Stderr.write("execcaps: {earlier}\n".bytes) returned :done
    }

    if Stderr.write("execcaps: {message}\n") is :failed(_) { return exit_output_lost }
  }

  if transcript.has_failed { exit_refused } else { 0 }
}

fn help_or_usage_error(stop: cli.Error) -> u8 {
  arguments = Env.args()
  if value_errors.describe(stop, arguments.map(argument => Str(argument))) is some(problem) {
    return cli.report(cli.invalid("execcaps", problem))
  }

  if stop.reason is not :help { return cli.report(stop) }

  // The help is written like any other output, so that losing it has the same exit code.
  io.write_stdout(stop.help.map(line => "{line.unquoted()}\n").join(""))
  0
}

fn run() -> u8 {
  command = cli.read<Command>("execcaps", reject_repeats: true, prints_help: false) catch e {
    return help_or_usage_error(e)
  }

  match command {
    :predict(thread, file) => predict(Exec { thread: thread.thread(), file: file.file() })
    :launch(thread) => launch(thread.thread())
    :bench(given) => {
      io.write_stdout(bench.run(given.count, given.seed))
      0
    }
  }
}

fn main() -> u8 {
  run() catch e {
    io.report(exit_output_lost, "execcaps: the output was lost: {e}")
  }
}
