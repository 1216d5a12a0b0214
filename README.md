# execcaps

Linux splits root's powers into capabilities, and each thread has five sets of them. execcaps predicts
what those sets will be after the thread runs a new program with exec, and gives the rule behind each
capability. It can also follow a thread through a launcher's steps, such as a change of user. It's for
people who harden services or write container launchers. It only calculates, so it runs nothing and
needs no privileges.

Build it in this folder, and ask what user 1000 gets from a program such as ping, whose file carries
the capability net_raw:

    $ stet build -o execcaps
    $ ./execcaps predict --uid 1000 --file-permitted net_raw --file-effective
    permitted    0x0000000000002000
    effective    0x0000000000002000
    inheritable  0x0000000000000000
    bounding     0x000001ffffffffff
    ambient      0x0000000000000000

    user ids: neither the real nor the new effective user is root

    permitted
      + permitted by the file, and in the bounding set
          net_raw
      - nothing grants it
          all others

    effective
      + permitted, and the file's effective flag is set
          net_raw
      - not in the new permitted set
          all others

    inheritable
      - not held before, and exec never adds to this set
          all

    bounding
      + held before, and exec leaves this set alone
          all

    ambient
      - not held before, and exec never adds to this set
          all

The first five lines are the new sets, as masks like those in /proc/PID/status. Below them, a `+` rule
puts capabilities in a set, and a `-` rule keeps them out.

## How far you can trust it

The rules are written twice. A reference version decides each capability rule by rule, and a faster
packed version works on 64-bit masks. These things are proved for every thread that can exist, and
every file:

- The two versions give the same answer.
- A file that's setuid, is setgid or carries capabilities leaves the ambient set empty.
- After an exec, ambient is within permitted and inheritable, and effective is either the new
  permitted set or the new ambient set.
- A file's permitted set never brings in a capability from outside the bounding set.
- Once no_new_privs is set, no run of steps adds to the permitted set.

It's only tested that the tool's rules are Linux's, and they're known to differ in the ways that
[Limits](#limits) gives. Reading your input, printing the answer, the warnings and the exact effect of
each step other than exec are only tested too. [What's proved](#whats-proved) and
[What's only tested](#whats-only-tested) have the full lists.

## Predicting an exec

`predict` takes options that describe the thread and the file that it runs.

| Option | Meaning | Default |
|-|-|-|
| `--uid ID` | The thread's real user id | required |
| `--euid ID` | Its effective user id | the real one |
| `--permitted`, `--effective`, `--inheritable`, `--ambient` | Its sets | `none` |
| `--bounding` | Its bounding set | `all` |
| `--secure-bits BITS` | A number, or names such as `noroot,noroot_locked` | none |
| `--no-new-privs` | Its no_new_privs flag is set | |
| `--file-permitted`, `--file-inheritable` | The file's sets | no capabilities |
| `--file-effective` | The file's effective flag is set | |
| `--setuid OWNER` | The file is setuid, and this user id owns it | |
| `--setgid` | The file is setgid | |
| `--nosuid` | The file is on a nosuid mount | |

A user id is from 0 to 4294967294, here and in a launch's steps. The next number, 4294967295, is -1,
which Linux keeps for "no user".

A set is a list with commas. Each item is a name (`net_raw` or `CAP_NET_RAW`), a number (`cap_41`),
a mask (`0x3000`, or the 16 digits of /proc/PID/status), `none`, or `all` for the 41 capabilities
that have names. A `-` before an item takes it away from those before it, as in `all,-sys_admin`, so a
list can't start with one. Any `--file-` option means that the file carries capabilities, even with an
empty set.

If a list of capabilities or secure-bits can't be read, standard error names the option or the line. It
quotes the first item that's at fault, or says that it's empty.

Under `--no-new-privs`, a setuid bit changes no user, and the new permitted set is cut down to the old
one. What's cut is listed as `- withheld by no_new_privs`.

With `--nosuid`, the file's bits, its sets and its effective flag grant nothing, and the exec is never
refused. It goes as it would for an ordinary file, except that a file that's setuid, setgid or carries
capabilities still clears ambient, with a warning. Unless the thread is treated as root, what's in the
file's sets is listed as `- in the file, but ignored on a nosuid mount`. If the file has the effective flag,
what's permitted but not effective is listed as
`- permitted, but not ambient, and a nosuid mount ignores the file's effective flag`.

`predict` exits with 0 if the exec runs. If the exec is refused with EPERM, it names the capabilities
that the file can't get, prints no sets, and exits with 1. It exits with 2 for a wrong option or a
thread that can't exist, and with 3 if the output was lost.

## Following a launch

`launch` takes the thread's options above, and reads steps from standard input, one a line. It skips
blank lines and those that start with `#`.

    $ ./execcaps launch --uid 0 --permitted all --effective all <<EOF
    # a web server on port 80
    drop all,-net_bind_service
    keep-caps
    user 33
    caps --permitted net_bind_service --inheritable net_bind_service
    raise net_bind_service
    no-new-privs
    exec
    EOF
    line 2: drop
      bounding loses all,-net_bind_service
    line 3: keep-caps
    line 4: user
      effective loses all
    line 5: caps
      permitted loses all,-net_bind_service
      inheritable gains net_bind_service
    line 6: raise
      ambient gains net_bind_service
    line 7: no-new-privs
    line 8: exec
      effective gains net_bind_service

    uid 33 euid 33
    permitted    0x0000000000000400
    effective    0x0000000000000400
    inheritable  0x0000000000000400
    bounding     0x0000000000000400
    ambient      0x0000000000000400

| Step | What it does |
|-|-|
| `exec`, with any of the file's options | Acts as `predict` does, updates the effective user, and clears keep_caps |
| `user ID` | Sets both user ids |
| `drop SET` | Takes SET out of bounding |
| `caps`, with any of `--permitted`, `--effective` and `--inheritable` | Replaces those sets together |
| `raise SET` | Adds SET to ambient |
| `keep-caps` | Sets the keep_caps secure-bit |
| `no-new-privs` | Sets no_new_privs for good |

[NOTES.md](NOTES.md) says what each step needs, and what else it changes. A list with over 20 named
capabilities is printed as `all`, then `-name` for each that's absent, and then any bits with no name.

A step that fails prints `fails with EPERM` and changes nothing. No later step runs, the ending follows,
and the exit code is 1. Standard error says why, and has each exec's warnings, with their line numbers.
If one of those can't be written, the exit code is 3, and standard output is still written. A malformed
line anywhere, or input that can't be read, means exit code 2 and no output. The other exit codes are
`predict`'s. A million steps took 10 s and 160 MB.

## Limits

The tool follows capabilities(7), but differs from Linux in these ways:

- It doesn't model ptrace, user namespaces or security modules.
- A thread has no saved user id, so `user 0` from `--uid 1000` fails unless setuid is effective. Linux
  would allow it if the saved id were root.
- Linux ignores a `#!` script's own bits and capabilities, so describe its interpreter as the file.
- Linux keeps ambient if a setuid or setgid bit changes no id, as none does under no_new_privs. The tool
  clears it, with a warning.
- Linux also keeps ambient if it ignores a file's bits or capabilities because of the mount. The tool
  clears it, as the spec says, with a warning.
- After an exec with either of those warnings about ambient, on any mount, a launch's later steps can
  fail where Linux's wouldn't.
- Linux ignores a file's bits 41 to 63. The tool doesn't, and warns if it refuses an exec only for them.
  The exit code is still 1.
- A `caps` step can also fail on bits 41 to 63, which Linux ignores. That has no warning.

Older kernels are thought to differ further. None of this has been tried, and the tool gives no warning:

- Kernels before 5.8 know fewer capabilities, and are thought to run a file that the tool refuses for
  bpf or perfmon.
- Kernels before about 6.17 are thought to clear ambient even for an ordinary file, if the real and
  effective users differ. The tool keeps it, so there it can predict too much.
- Under no_new_privs, older kernels may also reset the effective user to the real one whenever the two
  differ.

The command has these limits in what it reads and prints:

- `--secure-bits` doesn't read octal, which capsh prints first. It rejects a number of two or more digits
  that starts with 0, so write `057` in hex, as `0x2f`.
- A line of steps ends with LF or CR LF. A bare CR doesn't end one, so a comment can hide the steps
  after it.
- `predict` doesn't print the new effective user, or say that no_new_privs made a setuid bit do nothing.
  `launch` prints the user.

A policy checker in another project has to copy the source files, which
[In a policy checker](#in-a-policy-checker) lists.

## Timing the two versions

    $ ./execcaps bench --count 250000 --seed 1

This generates that many execs in batches of 4,096, times both versions on each batch while it's in
the cache, and compares their answers. The batches are shared among the cores, but the rates are
those of one core. Set `STET_CORES=1` to time with the others idle.

On an x86-64 core with AVX-512, the reference did about 50 million execs a second, and the packed
version about 130 million. The reference (src/reference.stet) decides each capability rule by rule,
with all 64 side by side in a vector. On four cores, a run of a million execs takes 35 ms and 5 MB.

## In a policy checker

This project isn't a package, so a checker elsewhere copies these files from src/ into one folder:

- Every checker needs capabilities.stet, secure_bits.stet, exec.stet, packed.stet, reference.stet and
  reference_lanes.stet.
- For a `Batch`, add packed_batch.stet and packed_batch_proof.stet.
- For `difference`, add linux.stet and names.stet.

The types are in src/exec.stet, where a `File` on a nosuid mount has `is_nosuid: true`. For one exec or
a list, call `predict` or `predict_all` from src/packed.stet. For a large batch that you keep, a `Batch`
from src/packed_batch.stet is faster and smaller:

    var batch = Batch.new()
    for exec in execs { batch.add(exec) }
    batch.predict_all()
    first = batch.outcome(0)

An outcome has no warnings. To ask whether an exec gets either warning that Linux differs, call
`difference(exec)` from src/linux.stet. It returns `:may_keep_ambient` if the thread can hold more than
the outcome says, `:ignores_unnamed_bits` if Linux may run an exec that's refused, and otherwise none.

A list and a `Batch` both use all cores when they're large. These figures are for 200 passes over a
million execs without no_new_privs, on four cores. test/policy_checker.stet times the first column.

| | Predicting | Also reading every outcome, on one core | Memory |
|-|-|-|-|
| `packed.predict_all` | 0.75 s | 1.7 s | 134 MB |
| `Batch` | 0.12 s | 0.85 s | 60 MB |

## What's proved

The proofs hold for every file, and for every thread whose effective set is within permitted, and whose
ambient set is within permitted and inheritable. They're about the tool's rules, which differ from
Linux's as Limits says.

Three terms are used below:

- An *ordinary file* isn't setuid or setgid, and carries no capabilities.
- An exec's *acting user* is the file's owner if the file is setuid and no_new_privs is off. Otherwise
  it's the thread's effective user.
- A thread is *treated as root* if noroot is off, and either its real user is root, or the acting user
  is root and the file carries no capabilities.

A file on a nosuid mount counts as an ordinary one, except where a rule mentions the mount.

These hold for any exec:

- The packed and reference versions always give an answer, and it's the same one.
- Either version's `predict_all` returns those same answers, in order. So does a `Batch`, for each
  exec that was added before its last `predict_all`, even after more have been added.
- The exec is refused exactly when the file isn't on a nosuid mount, has the effective flag, and permits
  a capability that's neither in the bounding set nor in both inheritable sets. The refusal has just
  those capabilities.
- No secure-bit but noroot changes its sets. With noroot, no user id does, nor the file's owner.
- Options that were accepted always make a thread and a file, without a panic.

These hold after an exec that isn't refused:

- Ambient is empty if the file is setuid, is setgid or carries capabilities, on any mount. Otherwise
  it's unchanged.
- Ambient is within both permitted and inheritable.
- A thread that's treated as root is permitted exactly its bounding and inheritable sets.
- Any other is permitted exactly its new ambient set, what the file permits within the bounding set,
  and what's in both inheritable sets.
- Under no_new_privs, either of those is cut down to exactly what was also permitted before.
- The effective user is the real one if that cut removed anything, and otherwise the acting user.
- Effective is the new permitted set if the file has the effective flag, or if the thread is treated
  as root and the acting user is root. Otherwise it's the new ambient set.
- The file's permitted set never brings in a capability from outside the bounding set. One can
  still be permitted, as on Linux, but only if it was in the thread's own inheritable set.
- Inheritable and bounding are unchanged.
- If the file has no capabilities, nothing new is permitted unless noroot is off and the real or
  acting user is root.

These hold for a file on a nosuid mount:

- Its exec puts nothing in any set that an ordinary file's wouldn't, and leaves the same effective user.
- The sets are exactly an ordinary file's, unless the exec clears an ambient set that wasn't empty.
  `difference` gives `:may_keep_ambient` in that case, and otherwise none.
- Both of these are about that one exec. Once it has cleared ambient, a launch's later steps can fail,
  or end with another effective user, where they wouldn't after an ordinary file.

These hold for the rules that `predict` chooses as its reasons:

- A capability gets a `+` rule exactly when it's in the set.
- Each rule is true of its capability, and of the file as it was described, on any mount. So is the rule
  for the user ids. But "the effective user" means the acting user, even if no_new_privs then changes it.
- If several rules would permit a capability, it gets the first of ambient, the bounding set and the
  inheritable set.
- A capability is "ignored on a nosuid mount" exactly when it's in either set of a file on one, it
  isn't permitted afterwards, and the thread isn't treated as root.

These hold in any launch:

- The steps are taken in order, up to the first that fails. Given the thread as it is by then, a step
  fails exactly when NOTES.md says.
- After every step, ambient is within permitted and inheritable, effective is within permitted, and
  bounding hasn't grown. No step panics.
- An exec gives just the sets that `predict` gives for that thread. No other step adds to permitted.
- Once no_new_privs is set, by its step or from the start, it stays set, and no run of steps adds to
  permitted. Unless setuid was permitted then, the thread never takes on a user id that it didn't have.
- The rest of what a step changes or keeps is only tested. That includes that `drop` and `user` take
  capabilities away, and that noroot and the locks last from one step to the next.

These hold for the command:

- `predict` and `launch` never work on a thread, a file or a step that has user id 4294967295, and no
  step makes that id up. That every lower id is accepted is only tested.
- A launch that exits with 0 or 1 has written each of its messages to standard error. That those are
  all of its warnings and reasons for failing is only tested, and so is exit code 3.

The other proofs start from an `Exec` value, or a `Thread` and its steps, and stop at the sets, the user
ids and the names of the rules. They assume that memory doesn't run out, and that work on several cores
has a plain loop's result. The claims are in src/guarantees.stet, src/launch_guarantees.stet,
src/main.stet, src/launch.stet, src/linux.stet, src/packed.stet, src/packed_batch.stet,
src/reference_lanes.stet and src/options.stet.

## What's only tested

- The rules are tested against cases that were worked out by hand from capabilities(7). Once, outside
  the tests, 4,000 execs by root, with and without noroot, were compared with Linux 7.3. They differed
  only where the report has a warning. So were 18,000 launches by root, with every step but `user`,
  and each matched at least up to an exec with a warning. No other user id has been compared with a
  kernel, and nor has a nosuid mount.
- Generated launches are compared with a model. That tests exactly what each step but `exec` changes,
  and that an exec clears keep_caps and no other secure-bit. Reading the steps, and what `launch`
  prints, are only tested too.
- Generated execs go through the whole command. That tests reading the options, and printing the sets,
  the words of each rule, the warnings and the exit code. The execs are compared with the reference,
  and have to get a warning where a model of Linux differs from it.
- `difference` is tested to give an answer for just the execs that get a warning about Linux.
- Generated lists and user ids go to every option and step that takes one. That tests that secure-bits
  in octal are rejected, and that a message about bad input names the right item or range.
- Each name of a capability or a secure-bit is tested against the number that Linux's headers give it.
- The bench's tests check that one wrong bit stops it, that its times and rates are right on a clock
  that the test drives, that neither version gains by going first or second, and that a seed gives the
  same count of refusals on one, three and four cores.

## What's checked at run time

- `predict` and `launch` check that the thread can exist. So does building a `Thread` in a policy checker.
  That only covers its sets: a policy checker may pass any 32-bit user id.
- Building a `File` panics if it has a set or the effective flag without `has_capabilities: true`.
- `bench` compares the two versions' answers for every exec, and panics if any differ.
- `Batch.outcome` panics for an exec that was added after the last `predict_all`.
