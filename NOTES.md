# Notes

## Open questions about the spec

None.

## Rules that must always hold

1. The packed version gives the same answer as the reference, on every input, alone or in a batch.
2. A file that's setuid, setgid or carries capabilities leaves me no ambient capabilities, on any mount.
3. After every exec and every other step, ambient is within permitted and inheritable, effective is
   within permitted, and bounding hasn't grown.
4. After an exec, my effective set is either my new permitted set or my new ambient set.
5. A file can't hand me a capability outside my bounding set. I can only have one after exec if it
   was already in my own inheritable set.
6. The rule that's given for a bit is true of it, and of the file as I described it, on any mount. It
   never contradicts the set that's printed.
7. If Linux would keep an ambient set that the tool clears, or run a file that the tool refuses only
   for bits 41 to 63, I'm warned. A policy checker can ask whether an exec gets either warning.
8. Once no_new_privs is set, no run of steps ever adds to my permitted set.
9. An exec in a launch gives just the sets that `predict` gives for that thread.
10. An exec of a file on a nosuid mount is never refused, and never gives me a capability or a user id
    that an ordinary file's wouldn't.
11. The command never predicts for user id 4294967295.
12. A launch that exits with 0 or 1 has written every warning that it had.

## Other rules

### An exec

- Where the spec is silent, the rules are those of capabilities(7).
- "No bit outside the bounding set enters permitted from the file" is about the file's permitted set.
  As on Linux, the bounding set doesn't limit the thread's inheritable set. There's a warning whenever
  a permitted capability is outside the bounding set.
- A setuid or setgid bit clears ambient even if it changes no id, though Linux then keeps it. There's
  a warning whenever ambient is cleared only by a bit that may change no id. Under no_new_privs,
  that's any setuid or setgid bit.
- An exec fails with EPERM if the file's effective flag is set and the thread can't get all of the
  file's permitted set, even for root, unless the file is on a nosuid mount. `predict` says so, and
  gives no sets.
- A file's bits 41 to 63 follow the same rules as the rest, though Linux ignores them. A refusal that
  rests only on them has a warning, and still exits with 1.
- An ordinary file keeps ambient, with no warning, even if the real and effective users differ.
- Under no_new_privs, the new permitted set is cut down to the old one, and effective follows from
  the cut set. The cut never refuses an exec, and a setuid bit changes no user.
- If that cut removes anything, the effective user becomes the real one. That comes last, so the sets,
  and the reasons that `predict` gives for them, go by the effective user from before it.
- On a nosuid mount, a setuid bit changes no user, the file's sets grant nothing, and its effective flag
  raises nothing. Root is treated as it is for a file without capabilities, even if only the effective
  user is root. noroot and no_new_privs apply to what's left.
- There, the file's bits and capabilities still clear ambient, by rule 2, and permitted and effective
  follow from that. There's a warning whenever that takes anything away.
- Of the secure-bits, only noroot changes an exec's sets. Any other of the 32 bits is accepted.

### A launch

A step "needs" a capability in the effective set.

- `exec` acts as `predict` does, updates the effective user, and clears keep_caps, even if it's locked.
  Its `--nosuid` covers only that exec.
- `user ID` sets both user ids. It needs setuid, unless ID is already one of them. Then, unless
  no_setuid_fixup is on:
  - If either was root and ID isn't, ambient is emptied. Without keep_caps, so are permitted and
    effective.
  - If the effective user leaves root, effective is emptied. If it becomes root, effective becomes
    permitted.
- `drop SET` takes SET out of bounding. It needs setpcap, even if it would take nothing out.
- `caps` replaces the sets that it's given together, and with no option changes nothing. It fails if
  permitted would grow, if effective wouldn't be within the new permitted, or if inheritable would
  gain anything outside bounding. Gaining inheritable outside the old permitted needs setpcap. Ambient
  loses whatever is no longer both permitted and inheritable.
- `raise SET` adds SET to ambient. It fails unless all of SET is permitted and inheritable. Under
  no_cap_ambient_raise it always fails, even if it would add nothing.
- `keep-caps` sets keep_caps. It fails under keep_caps_locked, even if keep_caps is on already.
- `no-new-privs` sets that flag for good.
- A failing step changes nothing, and ends the launch. Standard error gives every reason that it fails.
- A step or a comment may be indented. A comment can't follow a step, and there's no quoting.
- A malformed line, even after a step that would fail, means that no step runs. Only the first is named.

### Options and reports

- `all` is the 41 capabilities that have names, up to checkpoint_restore.
- The report only explains one of bits 41 to 63 if some input has it.
- If several rules would grant a bit, the report gives one. For permitted, the order is ambient, the
  bounding set, and then the inheritable set.
- A bit is only "withheld by no_new_privs" if the cut took it. One that a setuid bit would have brought
  by changing the user has the reason that it would have without that bit.
- Unless the thread is treated as root, each capability in either set of a file on a nosuid mount is
  "in the file, but ignored on a nosuid mount", whatever else would keep it out of permitted.
- A bare number such as `13` isn't a set, since it could be a mask or a capability's number.
- The advice about a minus is only for a set that starts with one, as in `drop -kill` or
  `--bounding -kill`. A separate word that starts with two is taken for an option.
- A refusal quotes an item as it was typed, with its minus, up to its first 1,000 bytes.
- A user id, the number in `cap_013` and the bench's numbers are decimal, even with a leading 0.
- An option with a value is an error if it's given twice, in a step too. A flag may be repeated.

### Batches and the bench

- A seed always gives the same execs, on any number of cores. None of them has no_new_privs, or a file
  on a nosuid mount.
- Asking a `Batch` for an exec that was added after its last `predict_all` panics.
- A bench times each version once on each batch, which is one round, and they take turns to go
  first. A run with under 30 full batches repeats them, to get at least 30 rounds.
