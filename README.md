# execcaps

Predicts the five capability sets that a Linux thread holds after exec, and gives the rule behind
each bit. It only calculates: it runs nothing, and reads no file.

Build it with `stet build -o execcaps`.

## Predicting an exec

    $ ./execcaps predict --uid 1000 --permitted kill --inheritable kill --ambient kill \
        --bounding all,-sys_admin --file-permitted net_raw,sys_admin
    permitted    0x0000000000002000
    effective    0x0000000000000000
    inheritable  0x0000000000000020
    bounding     0x000001ffffdfffff
    ambient      0x0000000000000000

    user ids: neither the real nor the new effective user is root

    permitted
      + permitted by the file, and in the bounding set
          net_raw
      - offered, but outside the bounding set
          sys_admin
      - inheritable in the thread, but not in the file
          kill
      - nothing grants it
          all others

The other four sets follow in the same way. A `+` rule puts capabilities in the set, and a `-` rule
keeps them out.

| Option | Meaning | Default |
|-|-|-|
| `--uid ID` | The thread's real user id | required |
| `--euid ID` | Its effective user id | the real one |
| `--permitted`, `--effective`, `--inheritable`, `--ambient` | Its sets | `none` |
| `--bounding` | Its bounding set | `all` |
| `--secure-bits BITS` | A number, or names such as `noroot,noroot_locked` | none |
| `--file-permitted`, `--file-inheritable` | The file's sets | no capabilities |
| `--file-effective` | The file's effective flag is set | |
| `--setuid OWNER` | The file is setuid, and this user id owns it | |
| `--setgid` | The file is setgid | |

A set is a list with commas. Each item is a name (`net_raw` or `CAP_NET_RAW`), a number (`cap_41`),
a mask (`0x3000`, or the 16 digits of /proc/PID/status), `all` or `none`. A `-` before an item takes
it away. Any `--file-` option means that the file carries capabilities, even with an empty set.

It exits with 0 if the exec runs, 1 if Linux would refuse it with EPERM, 2 for a wrong option or a
thread that can't exist, and 3 if the output was lost.

It follows capabilities(7). It doesn't model no_new_privs, nosuid mounts, ptrace, user namespaces or
security modules. [NOTES.md](NOTES.md) has three cases that the spec leaves in doubt.

## Timing the two versions

    $ ./execcaps bench --count 250000 --seed 1

This generates that many execs in batches of 4,096, times both versions on each batch while it's in
the cache, and compares their answers. The batches are shared among the cores, but the rates are
those of one core. Set `STET_CORES=1` to time with the others idle.

On an x86-64 core with AVX-512, the reference did about 50 million execs a second, and the packed
version about 140 million. The reference (src/reference.stet) decides each capability rule by rule,
with all 64 side by side in a vector. On four cores, a run of a million execs takes 35 ms and 5 MB.

## In a policy checker

The types are in src/exec.stet. For one exec or a list, call `predict` or `predict_all` from
src/packed.stet. For a large batch that you keep, a `Batch` from src/packed_batch.stet is faster and
smaller:

    var batch = Batch.new()
    for exec in execs { batch.add(exec) }
    batch.predict_all()
    first = batch.outcome(0)

Both use all cores for a large batch. These figures are for 200 passes over a million execs, on four
cores. test/policy_checker.stet times the first column.

| | Predicting | Also reading every outcome, on one core | Memory |
|-|-|-|-|
| `packed.predict_all` | 0.75 s | 1.7 s | 126 MB |
| `Batch` | 0.11 s | 0.85 s | 52 MB |

## What's proved

These hold for every file, and every thread that can exist, which is one whose effective set is
within permitted, and whose ambient set is within permitted and inheritable. The claims are in
src/guarantees.stet, src/packed.stet, src/packed_batch.stet and src/reference_lanes.stet.

- The packed and reference versions always give an answer for an exec, and it's the same one.
- Either version's `predict_all` returns those same answers, in order. So does a `Batch`, for each
  exec that was added before its last `predict_all`.
- An exec is refused exactly when the file has the effective flag, and permits a capability that's
  neither in the bounding set nor in both inheritable sets.

And after any exec that isn't refused:

- Ambient is empty if the file is setuid, is setgid or carries capabilities. Otherwise it's unchanged.
- Ambient is within both permitted and inheritable.
- Effective equals the new permitted set or the new ambient set.
- The file's permitted set never brings in a capability from outside the bounding set. One can
  still be permitted, as on Linux, but only if it was in the thread's own inheritable set.
- Inheritable and bounding are unchanged.
- If the file has no capabilities, nothing new is permitted unless root is involved and noroot is off.
- The rule that's found for each bit is a `+` rule exactly when the bit is set.

## What's only tested

- That the reference's rules are those of capabilities(7), including what root gets and which rule
  is named. The cases were worked out by hand, and haven't been compared with a running kernel.
- Reading the options, printing the report and its warnings, and the bench.

On each run, `predict` checks that the thread can exist, and `bench` compares the two versions'
answers.
