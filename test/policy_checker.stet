// A policy checker's load: a million execs, put through the packed version 200 times. It's a script
// because a test's parallel loops run on one thread. Each way of doing it is timed, and checked.
import random
import /src/exec { Exec, Outcome }
import /src/generator
import /src/packed
import /src/packed_batch { Batch }

const exec_count = 1_000_000
const passes = 200
const seed = 1

fn check(exec: Exec, outcome: Outcome) {
  if outcome != packed.predict(exec) { panic("an outcome is wrong") }
}

fn run_as_batch() {
  var rng = random.new(seed), batch = Batch.new()
  for _ in 0..exec_count { batch.add(generator.any_exec(edit rng)) }
  start = Clock.monotonic()
  for _ in 0..passes { batch.predict_all() }
  Console.print("as a Batch: {passes} passes in {Clock.monotonic() - start}")

  rng = random.new(seed)
  for index in 0..exec_count { check(generator.any_exec(edit rng), batch.outcome(index)) }
}

fn run_as_list() {
  execs = generator.generate(exec_count, seed)
  start = Clock.monotonic()
  for pass in 0..passes { check(execs[pass], packed.predict_all(execs)[pass]) }
  Console.print("as a List: {passes} passes in {Clock.monotonic() - start}")

  for index, outcome in packed.predict_all(execs) { check(execs[index], outcome) }
}

fn main() {
  run_as_batch()
  run_as_list()
}
