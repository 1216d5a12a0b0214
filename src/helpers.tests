import ./bench
import ./exec { Exec, Thread }

pub fn with_no_new_privs(exec: Exec) -> Exec {
  Exec { ..exec, thread: Thread { ..exec.thread, no_new_privs: true } }
}

// The bench's execs never have no_new_privs, so these are followed by the same ones with it.
pub fn mixed_execs(count: bench.Count, seed: u64) -> List<Exec> {
  execs = bench.generate(count, seed)
  execs + execs.map(exec => with_no_new_privs(exec))
}
