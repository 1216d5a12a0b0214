# Notes

## Rules that must always hold

1. The packed version gives the same answer as the reference, on every input, alone or in a batch.
2. A file that's setuid, setgid or carries capabilities leaves me no ambient capabilities, on any mount.
3. After every exec and every other step, ambient is within permitted and inheritable, effective is
   within permitted, and bounding hasn't grown.
4. After an exec, my effective set is either my new permitted set or my new ambient set.
5. A file can't hand me a capability outside my bounding set. I can only have one after exec if it
   was already in my own inheritable set.
6. The rule that's given for a bit is true of it, and of the file as I described it, on any mount. It
   never contradicts the set that's printed.
7. If Linux would keep an ambient set that the tool clears, or run a file that the tool refuses only
   for bits 41 to 63, I'm warned. A policy checker can ask whether an exec gets either warning.
8. Once no_new_privs is set, no run of steps ever adds to my permitted set.
9. An exec in a launch gives just the sets that `predict` gives for that thread.
10. An exec of a file on a nosuid mount is never refused, and never gives me a capability or a user id
    that an ordinary file's wouldn't.
11. The command never predicts for user id 4294967295.
12. A launch that exits with 0 or 1 has written every warning that it had.

## Other rules

### An exec

- There's a warning whenever a permitted capability is outside the bounding set.
- The warning that Linux keeps ambient is given whenever ambient is cleared only by a bit that may change
  no id. That's any setgid bit, and a setuid bit if the owner is one of the thread's users or
  no_new_privs is set.
- Any of the 32 secure-bits is accepted, even one with no name.

### A launch

A step "needs" a capability in the effective set.

- `exec` clears keep_caps even if it's locked. Its `--nosuid` covers only that exec.
- `user ID` needs setuid, unless ID is already one of the thread's two. Then, unless no_setuid_fixup
  is on:
  - If either was root and ID isn't, ambient is emptied. Without keep_caps, so are permitted and
    effective.
  - If the effective user leaves root, effective is emptied. If it becomes root, effective becomes
    permitted.
- `drop SET` needs setpcap, even if it would take nothing out.
- `caps` fails if permitted would grow, if effective wouldn't be within the new permitted, or if
  inheritable would gain anything outside bounding. Gaining inheritable outside the old permitted needs
  setpcap. Ambient loses whatever is no longer both permitted and inheritable. With no option, the step
  changes nothing.
- `raise SET` fails unless all of SET is permitted and inheritable. Under no_cap_ambient_raise it always
  fails, even if it would add nothing.
- `keep-caps` fails under keep_caps_locked, even if keep_caps is on already.
- `no-new-privs` never fails.
- Standard error gives every reason that a step fails, but names only the first malformed line.
- A step or a comment may be indented. A comment can't follow a step, and there's no quoting.

### Options and reports

- The report only explains one of bits 41 to 63 if some input has it.
- Under no_new_privs, a capability that a setuid bit would have brought by changing the user isn't
  "withheld". It has the reason that it would have without that bit.
- A bare number such as `13` isn't a set, since it could be a mask or a capability's number.
- The advice about a minus is only for a set that starts with one, as in `drop -kill` or
  `--bounding -kill`. A separate word that starts with two is taken for an option.
- A message about bad input quotes an item as it was typed, with its minus, up to its first 1,000 bytes.
- A user id, the number in `cap_013` and the bench's numbers are decimal, even with a leading 0.
- An option with a value is an error if it's given twice, in a step too. A flag may be repeated.

### The bench

- A seed always gives the same execs, on any number of cores. None of them has no_new_privs, or a file
  on a nosuid mount.
- A bench times each version once on each batch, which is one round, and they take turns to go
  first. A run with under 30 full batches repeats them, to get at least 30 rounds.
