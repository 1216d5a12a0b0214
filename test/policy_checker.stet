// A policy checker's load: a million execs, put through the packed version 200 times. It's a script
// because a test's parallel loops run on one thread.
import /src/bench
import /src/packed

const exec_count = 1_000_000
const passes = 200

fn main() {
  execs = bench.generate(exec_count, 1)
  start = Clock.monotonic()
  for pass in 0..passes {
    if packed.predict_all(execs)[pass] != packed.predict(execs[pass]) { panic("a pass is wrong") }
  }

  Console.print("predict_all: {passes} passes in {Clock.monotonic() - start}")
  for at, outcome in packed.predict_all(execs) {
    if outcome != packed.predict(execs[at]) { panic("predict_all is wrong") }
  }
}
