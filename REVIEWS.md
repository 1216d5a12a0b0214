# Reviews

## 2027-01-07, at 38b62f3

One small bug was found. Below, ROOT stands for `--uid 0 --permitted all --effective all`, KILL for
`--permitted kill --inheritable kill --ambient kill`, and ` / ` separates a launch's lines.

### What was tried

- 20,000 random predictions and 20,000 random launches through the built program, against a model
  written for this review, with nosuid, no_new_privs, bits 41 to 63 and each way of writing a set. The
  sets, the sign of each bit's rule, the launches' output and the exit codes all matched. A prediction
  had a warning wherever the model's version of Linux differed. No exec was compared with a kernel.
- Odd options and steps: repeats, values on flags, the edges of each number, CR LF, a byte-order mark,
  bytes that aren't UTF-8, and lines of 10 MB.
- Input that's closed, slow, interrupted or the tool's own output, and output that's closed or slow.
- A million steps (8 s and 157 MB, or 13 s and 758 MB with a warning on each), and benches from 1 exec
  to the most allowed, 4,294,967,295 (164 s and 45 MB).
- A policy checker with both lists and a `Batch`, from 0 to 300,001 execs, at the edges of a block and
  of the parallel loop. All agreed, and the run-time checks panicked as README.md says.

### Bugs

1. **User id 4294967295 is taken for a real user, so a launch is said to give up root when it can't.**
   - Input: `launch ROOT` with `user 4294967295 / exec`.
   - Right answer: an error, as `user -1` gets, or at least a warning. That number is `(uid_t) -1`,
     which launchers use for "no user", and no Linux thread or file can have it. By their manual pages,
     `setuid` fails on it, and `setresuid` succeeds and changes nothing, so the service runs as root
     with every capability. Those calls weren't run here.
   - What it did: printed `permitted loses all` and `uid 4294967295 euid 4294967295`, with empty
     permitted and effective sets, no warning and exit code 0. `--uid` and `--setuid` take the id too,
     though README.md gives exit code 2 for a thread that can't exist.

### For the owner to decide

The first four are gaps that README.md or NOTES.md names. The others aren't ruled out by either.

1. **A privileged file on a nosuid mount clears ambient** (NOTES.md's first question), against the
   ticket and Linux. The exec has a warning, but the rest of the launch goes wrong too:
   - `launch --uid 1000 KILL` with `exec --setgid --nosuid / raise kill` fails with EPERM and exits
     with 1. With a plain `exec`, it succeeds.
   - `launch --uid 0 --euid 33 --secure-bits noroot --no-new-privs KILL` with
     `exec --setgid --nosuid / exec --file-permitted kill` ends with `euid 0`. With a plain first
     `exec`, it ends with `euid 33`. So rule 11 holds for the exec itself, but not for a whole launch.
2. **An ignored effective flag is said not to exist** (NOTES.md's second question).
   `predict --uid 0 --euid 33 --file-effective --nosuid` says "the file has no effective flag". A user
   may go and set a flag that's already set, since nothing in the report mentions the mount.
3. **`predict` doesn't say when no_new_privs changes the effective user.**
   `predict --uid 1000 --euid 0 --permitted kill --no-new-privs` says "the effective user is root", but
   the new program runs as 1000, as `launch` shows.
4. **Older kernels get no warning.** `predict --uid 1000 --euid 33 KILL` keeps kill, which a kernel
   before about 6.17 is thought to clear. A service there would lack what it was promised.
5. **A leading zero in `--secure-bits` is read as decimal.** `capsh --print` gives the bits in octal
   first, so 0x2f is `057`. `launch ROOT --secure-bits 057` with `user 1000` prints
   `effective loses all`, while with `0x2f` the thread keeps everything. Should it be refused?
6. **The saved user id isn't an input, and Limits doesn't say so.** `launch --uid 1000` with `user 0`
   fails with EPERM. A thread whose saved id is root may take that step, even under no_new_privs.
7. **`caps` fails on bits 41 to 63 with no warning.** `launch ROOT` with
   `caps --permitted 0xffffffffffffffff` fails with EPERM. On Linux 7.3, `capset` ignored those bits and
   succeeded. Limits only gives this for a file's bits.
8. **A launch's warnings can be lost with exit code 0.** With `2> /dev/full`, `launch --uid 1000 KILL`
   with `exec --setgid --nosuid` exits with 0. `predict` exits with 3 when it loses the same warning.
9. **A policy checker in another project has to copy the source files.** Importing src/packed.stet from
   outside is refused, and so is `stet add`. A copy works. README.md doesn't say so.

## 2027-01-07, a second look, at 4c5ea44

No new bug was found. The code hasn't changed since the review above, so its bug and its nine points
still stand. ROOT, KILL and ` / ` mean the same here.

### What was tried

- 15,000 random launches, about 69,000 steps, on a real Linux 7.3 and through the built program,
  comparing the five sets after each step. They had every step but `user`, secure-bits 0 to 11, and
  real files with capabilities (some with bits 41 and 63) and with setuid and setgid bits. 13,315
  matched throughout, with no warning about Linux. The other 1,685 first differed at an exec that had
  one. All ran as root, with files of root's own, so no change of user or group and no nosuid mount
  has yet been compared with a kernel.
- The bench against a build from before the nosuid ticket. Four seeds at three counts gave the same
  counts of refusals. The reference is as fast as it was, and the packed version about 8% slower. The
  versions also agreed without AVX-512 (under valgrind), on one core, and with 64 and 256 threads.
- Steps from a terminal, a terminal that hangs up, a socket that's reset, and a pipe that doesn't
  block and splits its lines. Output and warnings to pipes that don't block, and output cut short by a
  limit on file size. SIGTERM, SIGHUP and SIGINT while reading, writing and timing. No run lost
  anything and still exited with 0.
- Near misses of options and steps: underscores, abbreviations, negations, empty values, `--`, extra
  operands, other tools' ways of writing a set, escape codes, NUL and UTF-16. Each was read rightly or
  refused, apart from point 4.
- A million steps that each change many capabilities (9 s and 879 MB, for 820 MB of output), and a
  line with a million flags.
- The 16 given cases, and the gate in a scratch clone. All passed.

### For the owner to decide

Points 1 and 2 rest on older kernels as they're remembered. Only the tool's side of them was run.

1. **A kernel with fewer than 41 capabilities gets a false EPERM, with no warning.** Before 5.8 there's
   no perfmon or bpf, and a full bounding set reads `0000003fffffffff`.
   `predict --uid 1000 --bounding 0000003fffffffff --file-permitted net_raw,bpf,perfmon --file-effective`
   is refused for those two. Such a kernel ignores them, and runs the file with net_raw. Limits only
   gives this for bits 41 to 63.
2. **Older kernels may differ by more than ambient,** which is all that Limits names. Under
   no_new_privs, they're thought to make the effective user the real one whenever the two differ.
   `launch --uid 1000 --euid 0 --permitted all --effective all --no-new-privs` with `exec / exec` ends
   with `euid 0` and every capability. There it would end with `euid 1000` and none.
3. **A setgid or setuid bit that changes no id can fail a launch that Linux runs,** on any mount.
   `launch --uid 0 --secure-bits noroot KILL` with `exec --setgid / raise kill` fails with EPERM and
   exits with 1. On Linux 7.3, with a file of the thread's own group, both steps succeeded. The exec has
   its warning, but the exit code is that of a sure failure, and there's no way to say that the group
   stays the same.
4. **Lines that end in a bare CR can hide every step.** `launch ROOT` with
   `# drop root\ruser 1000\rexec\r` is read as one comment, so it prints the starting sets and exits
   with 0. Without the comment, it's refused as malformed.
5. **Nothing says that no_new_privs is why a setuid-root file gave nothing,** as NOTES.md intends.
   `predict --uid 1000 --setuid 0 --no-new-privs` says "nothing grants it" of every capability, and
   mentions neither the flag nor the bit. That's how `sudo` fails in a hardened service.
