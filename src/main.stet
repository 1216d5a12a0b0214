// execcaps: predicts the capabilities that a Linux thread holds after exec.
must be proved

import cli
import io
import ./bench
import ./exec { Exec }
import ./options { Command }
import ./packed
import ./report

const exit_refused: u8 = 1
const exit_output_lost: u8 = 3

fn predict(exec: Exec) -> u8 {
  match packed.predict(exec) {
    :runs(after) => {
      io.write_stdout(report.describe_run(exec, after))
      0
    }
    :refused(missing) => {
      io.write_stdout(report.describe_refusal(exec, missing))
      exit_refused
    }
  }
}

// The help is written like any other output, so that losing it has the same exit code.
fn help_or_usage_error(stop: cli.Error) -> u8 {
  if stop.reason is not :help { return cli.report(stop) }
  io.write_stdout(stop.help.map(line => "{line.unquoted()}\n").join(""))
  0
}

fn run() -> u8 {
  command = cli.read<Command>("execcaps", reject_repeats: true, prints_help: false) catch e {
    return help_or_usage_error(e)
  }

  match command {
    :predict(thread, file) => predict(Exec { thread: thread.thread(), file: file.file() })
    :bench(given) => {
      io.write_stdout(bench.run(given.count, given.seed))
      0
    }
  }
}

fn main() -> u8 {
  run() catch e {
    io.report(exit_output_lost, "execcaps: the output was lost: {e}")
  }
}
