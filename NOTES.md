# Notes

## Open questions about the spec

1. **Does "no bit outside the bounding set enters permitted from the file" cover the file's
   inheritable set?** On Linux it doesn't. A capability in the thread's inheritable set becomes
   permitted if the file's inheritable set has it too, or if the thread is root, whatever the
   bounding set says. Masking it would tell someone that a service lacks a capability that it really
   holds. So "from the file" is read as "from the file's permitted set", and the report has a
   warning whenever a permitted capability is outside the bounding set.
2. **Should a setuid or setgid bit that changes no id clear ambient?** The spec says "whenever", as
   does the formula in capabilities(7), so it does. Linux itself goes by the ids, and keeps ambient
   when, say, a user runs their own setuid file. There the prediction can be too small, so the
   report has a warning whenever ambient is cleared only by a bit that may change no id.
   `packed.predict` and a `Batch` give no warnings, so a policy checker isn't told.
3. **What if the exec can't happen?** The spec is silent. Linux fails it with EPERM if the file's
   effective flag is set and the thread can't get all of the file's permitted set, even for root.
   The tool says so, and gives no sets.
4. **Should a file's bits 41 to 63 be ignored?** The spec has 64-bit masks, so they follow the same
   rules as the rest. Linux ignores those that it doesn't know, so it runs a file that the tool
   refuses only for them. Such a refusal has a warning, and still exits with 1. `packed.predict` and
   a `Batch` give no warnings, so a policy checker has to clear those bits itself.
5. **Should an ordinary file get a warning if the real and effective users differ?** The tool keeps
   ambient, as capabilities(7) does, and gives none. Older kernels, before about 6.17, are thought to
   count that exec as setuid and clear ambient, which would make the prediction too large. That
   hasn't been tried, since it needs a second user.

## Rules that must always hold

1. The packed version gives the same answer as the reference, on every input, alone or in a batch.
2. A file that's setuid, setgid or carries capabilities leaves me no ambient capabilities.
3. Every ambient capability is also permitted and inheritable.
4. My effective set is either my new permitted set or my new ambient set.
5. A file can't hand me a capability outside my bounding set. I can only have one after exec if it
   was already in my own inheritable set.
6. The rule that's given for a bit is true of it, and never contradicts the set that's printed.
7. If Linux would differ from the report for the reason in question 2 or 4, the report warns me.

## Other rules

- Where the spec is silent, the rules are those of capabilities(7).
- Of the secure-bits, only noroot changes a result. Any other of the 32 bits is accepted.
- `all` is the 41 capabilities that have names, up to checkpoint_restore.
- The report only explains one of bits 41 to 63 if some input has it.
- If several rules would grant a bit, the report gives one. For permitted, the order is ambient, the
  bounding set, and then the inheritable set.
- A bare number such as `13` isn't a set, since it could be a mask or a capability's number.
- An option with a value is an error if it's given twice. A flag may be repeated.
- A seed always gives the same execs, on any number of cores.
- Asking a `Batch` for an exec that was added after its last `predict_all` panics.
- A bench times each version once on each batch, which is one round, and they take turns to go
  first. A run with under 30 full batches repeats them, to get at least 30 rounds.
