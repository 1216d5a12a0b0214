// The options of the command line, and of a launch's steps.
import cli
import ./bench
import ./capabilities { is_subset }
import ./exec { File, Sets, Thread, root }
import ./names
import ./option_names
import ./values { CapabilityList, SecureBits, User }

// Predicts the capabilities that a Linux thread holds after exec.
pub type Command =
  // print the five sets after an exec, and the rule behind each bit
  | predict(ThreadOptions, FileOptions)
  | launch(ThreadOptions)  // follow a thread through the steps on standard input, one a line
  | bench(BenchOptions)    // time the packed version against the reference

pub Command is cli.Cli

const no_capabilities = CapabilityList { mask: 0 }

pub data ThreadOptions {
  uid: User,  // the thread's real user id
  euid: User?,  // its effective user id, if that's different
  permitted: CapabilityList = no_capabilities,  // its permitted set, as in net_raw,kill or 0x2020
  effective: CapabilityList = no_capabilities,  // its effective set
  inheritable: CapabilityList = no_capabilities,  // its inheritable set
  bounding: CapabilityList = CapabilityList { mask: names.all_named },  // its bounding set
  ambient: CapabilityList = no_capabilities,  // its ambient set
  secure_bits: SecureBits = SecureBits { bits: 0 },  // its secure-bits, as in noroot or 0x2f
  no_new_privs: Bool,  // its no_new_privs flag is set
}
  where is_subset(effective.mask, permitted.mask), "--effective has to be within --permitted",
    is_subset(ambient.mask, permitted.mask & inheritable.mask),
    "--ambient has to be within both --permitted and --inheritable"

pub ThreadOptions is cli.Cli {
  uid as "--uid ID",
  euid as "--euid ID",
  permitted as "--permitted SET",
  effective as "--effective SET",
  inheritable as "--inheritable SET",
  bounding as "--bounding SET",
  ambient as "--ambient SET",
  secure_bits as "--secure-bits BITS"
}

pub fn ThreadOptions.thread(self) -> Thread {
  // Options that were accepted always describe a thread that can exist.
  claim never panics

  sets = Sets {
    permitted: @permitted.mask,
    effective: @effective.mask,
    inheritable: @inheritable.mask,
    bounding: @bounding.mask,
    ambient: @ambient.mask,
  }

  Thread {
    sets,
    real_user: @uid.id,
    effective_user: @euid?.id else @uid.id,
    secure_bits: @secure_bits.bits,
    no_new_privs: @no_new_privs,
  }
}

pub data FileOptions {
  file_permitted: CapabilityList?,    // the file's permitted set
  file_inheritable: CapabilityList?,  // the file's inheritable set
  file_effective: Bool,               // the file's effective flag is set
  setuid: User?,                      // the file is setuid, and this user id owns it
  setgid: Bool,                       // the file is setgid
  nosuid: Bool,                       // the file is on a nosuid mount
}

pub FileOptions is cli.Cli {
  file_permitted as "--file-permitted SET",
  file_inheritable as "--file-inheritable SET",
  setuid as "--setuid OWNER"
}

pub fn FileOptions.file(self) -> File {
  // Options that were accepted always describe a file that can exist.
  claim never panics

  File {
    has_capabilities: @file_permitted is not none
      or @file_inheritable is not none
      or @file_effective,
    permitted: @file_permitted?.mask else 0,
    inheritable: @file_inheritable?.mask else 0,
    is_effective: @file_effective,
    owner: @setuid?.id else root,
    is_setuid: @setuid is not none,
    is_setgid: @setgid,
    is_nosuid: @nosuid,
  }
}

pub data BenchOptions {
  count: bench.Count = 250_000,  // how many execs to generate (at least 1)
  seed: u64 = 1,                 // the same seed gives the same execs
}

pub BenchOptions is cli.Cli

// A step is read like a command line, so that its options are written just as predict's are.
// value_errors.stet has to know each step whose operand is a set.
pub type WrittenStep =
  | exec(FileOptions)
  | user(id: User)
  | drop(set: CapabilityList)
  | caps(CapsOptions)
  | raise(set: CapabilityList)
  | keep_caps
  | no_new_privs

pub WrittenStep is cli.Cli

pub data CapsOptions {
  permitted: CapabilityList?,
  effective: CapabilityList?,
  inheritable: CapabilityList?,
}

pub CapsOptions is cli.Cli

// These are worked out from the declarations above as the program is built, so a new option only
// has to be declared.
pub const step_flags = option_names.holding<WrittenStep, Bool>()
pub const secure_bits_options = option_names.holding<Command, SecureBits>()

pub const set_options = option_names.holding<Command, CapabilityList>()
  .union(option_names.holding<WrittenStep, CapabilityList>())
