// A launch's steps as people write them, one on each line.
import cli
import system
import ./launch { NewSets, Step }
import ./list_errors
import ./names { CapabilityList, User }
import ./options { FileOptions }

// A step is read like a command line, so that its options are written just as predict's are.
type WrittenStep =
  | exec(FileOptions)
  | user(id: User)
  | drop(set: CapabilityList)
  | caps(CapsOptions)
  | raise(set: CapabilityList)
  | keep_caps
  | no_new_privs

WrittenStep is cli.Cli

data CapsOptions {
  permitted: CapabilityList?,
  effective: CapabilityList?,
  inheritable: CapabilityList?,
}

CapsOptions is cli.Cli

// The options that take no value, and so may be repeated.
const flags: List<Text> = ["--file-effective", "--setgid", "--nosuid"]

pub data Malformed { line_number: Int, problem: LogLine }

pub data Line { number: Int, step: Step }

// Returns none for a blank line or a comment.
pub fn read_line(number: Int, bytes: [u8]) -> Line? {
  if bytes.trim().is_empty() or bytes.trim().starts_with("#") { return none }
  text = bytes.utf8() else fail Malformed { line_number: number, problem: "it isn't UTF-8" }
  words = text.words().list()
  written = cli.parse<WrittenStep>("launch", words) catch e {
    if e.reason is :help {
      fail Malformed { line_number: number, problem: "a step can't ask for help" }
    }

    fail Malformed { line_number: number, problem: list_errors.describe(e, words) else "{e}" }
  }

  if repeated_option(words) is some(name) {
    fail Malformed { line_number: number, problem: "{system.unquoted_line(name)} was given twice" }
  }

  Line { number, step: written.step() }
}

// cli.parse would let the last value win.
fn repeated_option(words: [Str]) -> Text? {
  var seen = Set<Text>()
  for word in words {
    name = word.cut('=').0
    if not name.starts_with("--") or flags.has(name) { continue }
    if seen.has(name) { return name }
    seen.add(name)
  }

  none
}

fn WrittenStep.step(self) -> Step {
  match self {
    :exec(given) => :exec(given.file())
    :user(user) => :user(user.id)
    :drop(set) => :drop(set.mask)
    :caps(given) => :caps(NewSets {
      permitted: given.permitted?.mask,
      effective: given.effective?.mask,
      inheritable: given.inheritable?.mask,
    })
    :raise(set) => :raise(set.mask)
    :keep_caps => :keep_caps
    :no_new_privs => :no_new_privs
  }
}

// The word that the step's line starts with.
pub fn first_word(step: Step) -> Str {
  match step {
    :exec(_) => "exec"
    :user(_) => "user"
    :drop(_) => "drop"
    :caps(_) => "caps"
    :raise(_) => "raise"
    :keep_caps => "keep-caps"
    :no_new_privs => "no-new-privs"
  }
}
