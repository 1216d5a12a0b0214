import ./exec { Exec, File, Thread }
import ./generator

pub fn with_no_new_privs(exec: Exec) -> Exec {
  Exec { ..exec, thread: Thread { ..exec.thread, no_new_privs: true } }
}

pub fn on_nosuid(exec: Exec) -> Exec {
  Exec { ..exec, file: File { ..exec.file, is_nosuid: true } }
}

// Generated execs never have no_new_privs or a nosuid mount, so these are followed by the same
// ones with either, and with both.
pub fn mixed_execs(count: Size, seed: u64) -> List<Exec> {
  generated = generator.generate(count, seed)
  execs = generated + generated.map(exec => with_no_new_privs(exec))
  execs + execs.map(exec => on_nosuid(exec))
}
