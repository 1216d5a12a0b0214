// A launch's steps as people write them, one on each line.
import cli
import system
import ./launch { NewSets, Step }
import ./options { WrittenStep, step_flags }
import ./value_errors

pub data Malformed { line_number: Int, problem: LogLine }

pub data Line { number: Int, step: Step }

// Returns none for a blank line or a comment.
pub fn read_line(number: Int, bytes: [u8]) -> Line? {
  if bytes.trim().is_empty() or bytes.trim().starts_with("#") { return none }
  text = bytes.utf8() else fail Malformed { line_number: number, problem: "it isn't UTF-8" }
  words = text.words().list()
  written = cli.parse<WrittenStep>("launch", words) catch e {
    if e.reason is :help {
      fail Malformed { line_number: number, problem: "a step can't ask for help" }
    }

    fail Malformed { line_number: number, problem: value_errors.describe(e, words) else "{e}" }
  }

  if repeated_option(words) is some(name) {
    fail Malformed { line_number: number, problem: "{system.unquoted_line(name)} was given twice" }
  }

  Line { number, step: step_of(written) }
}

// cli.parse would let the last value win. A flag has no value, so it may be repeated.
fn repeated_option(words: [Str]) -> Text? {
  var seen = Set<Text>()
  for word in words {
    name = word.cut('=').0
    if not name.starts_with("--") or step_flags.has(name) { continue }
    if seen.has(name) { return name }
    seen.add(name)
  }

  none
}

fn step_of(written: WrittenStep) -> Step {
  match written {
    :exec(given) => :exec(given.file())
    :user(user) => :user(user.id)
    :drop(set) => :drop(set.mask)
    :caps(given) => :caps(NewSets {
      permitted: given.permitted?.mask,
      effective: given.effective?.mask,
      inheritable: given.inheritable?.mask,
    })
    :raise(set) => :raise(set.mask)
    :keep_caps => :keep_caps
    :no_new_privs => :no_new_privs
  }
}

// The word that the step's line starts with.
pub fn first_word(step: Step) -> Str {
  match step {
    :exec(_) => "exec"
    :user(_) => "user"
    :drop(_) => "drop"
    :caps(_) => "caps"
    :raise(_) => "raise"
    :keep_caps => "keep-caps"
    :no_new_privs => "no-new-privs"
  }
}
