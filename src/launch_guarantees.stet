// What a user can rely on, for every launch. As in guarantees.stet, the terms come first, and then
// the claims, under the rule of NOTES.md that they prove.
must be proved

import ./capabilities { Mask, has }
import ./exec { Exec, File, Sets, Thread, UserId }
import ./launch { NewSets, Step, StepResult, follow, take_step }
import ./packed
import ./reference

// Terms
//
// Capabilities and secure-bits are written as numbers, so that a slip in their constants is caught
// too. Capability 7 is setuid and 8 is setpcap. Secure-bit 0x20 is keep_caps_locked, and 0x40 is
// no_cap_ambient_raise.

spec fn is_within(inner: Mask, outer: Mask) -> Bool { inner & ~outer == 0 }

spec fn may_replace(sets: Sets, given: NewSets) -> Bool {
  permitted = given.permitted else sets.permitted
  gained = (given.inheritable else sets.inheritable) & ~sets.inheritable
  is_within(permitted, sets.permitted)
    and is_within(given.effective else sets.effective, permitted)
    and is_within(gained, sets.bounding)
    and (is_within(gained, sets.permitted) or has(sets.effective, 8))
}

spec fn is_one_of_its_users(id: UserId, thread: Thread) -> Bool {
  id == thread.real_user or id == thread.effective_user
}

// What someone who sets no_new_privs fears: that the thread later gains a capability, or becomes
// another user though it wasn't permitted setuid.
spec fn is_confined(earlier: Thread, later: Thread) -> Bool {
  later.no_new_privs
    and is_within(later.sets.permitted, earlier.sets.permitted)
    and (has(earlier.sets.permitted, 7)
      or (is_one_of_its_users(later.real_user, earlier)
        and is_one_of_its_users(later.effective_user, earlier)))
}

// Rule 3: the sets stay within each other, and bounding doesn't grow

// A Thread is also checked as it's built, so this says that no step ever fails that check.
pub fn every_step_leaves_a_real_thread(before: Thread, step: Step) -> StepResult {
  claim never panics
  claim terminates
  claim if result is :done(after) {
    is_within(after.sets.ambient, after.sets.permitted & after.sets.inheritable)
      and is_within(after.sets.effective, after.sets.permitted)
      and is_within(after.sets.bounding, before.sets.bounding)
  }

  take_step(before, step)
}

// Rule 8: no run of steps escapes no_new_privs

pub proof fn the_step_sets_no_new_privs(before: Thread) {
  claim take_step(before, :no_new_privs) is :done(after) and after.no_new_privs
}

proof fn a_step_stays_confined(earlier: Thread, before: Thread, step: Step, after: Thread) {
  require is_confined(earlier, before), take_step(before, step) == :done(after)

  claim is_confined(earlier, after)
}

pub proof fn no_run_of_steps_escapes_no_new_privs(
  start: Thread,
  steps: [Step],
  earlier: Size,
  later: Size,
) {
  require earlier <= later < follow(start, steps).threads.size
  require follow(start, steps).threads[earlier].no_new_privs
  claim is_confined(follow(start, steps).threads[earlier], follow(start, steps).threads[later])
  decreases later

  if later == earlier { return }
  threads = follow(start, steps).threads
  no_run_of_steps_escapes_no_new_privs(start, steps, earlier, later - 1)
  a_step_stays_confined(threads[earlier], threads[later - 1], steps[later - 1], threads[later])
}

// Rule 9: an exec in a launch gives what `predict` does

pub proof fn an_exec_gives_what_is_predicted(thread: Thread, file: File, after: Thread) {
  require take_step(thread, :exec(file)) == :done(after)

  claim packed.predict(Exec { thread, file }) == :runs(after.sets)
  claim after.real_user == thread.real_user
  claim after.effective_user == reference.effective_user_after(Exec { thread, file })
}

// Rule 11: there's never a user id 4294967295

// main.stet claims that a launch is only given valid users, so it never has any other.
pub proof fn no_step_makes_up_an_invalid_user(before: Thread, step: Step, after: Thread) {
  require take_step(before, step) == :done(after), before.has_valid_users(), step.has_valid_users()

  claim after.has_valid_users()
}

// Other rules: when a step fails, and what it can add

// No claim here holds because steps are refused that shouldn't be.
pub proof fn a_step_fails_just_when_its_rule_says(thread: Thread, step: Step) {
  spec sets = thread.sets
  claim (take_step(thread, step) is :failed(_)) == match step {
    :exec(file) => packed.predict(Exec { thread, file }) is :refused(_)
    :user(id) =>
      not (has(sets.effective, 7) or id == thread.real_user or id == thread.effective_user)
    :drop(_) => not has(sets.effective, 8)
    :caps(given) => not may_replace(sets, given)
    :raise(raised) =>
      not is_within(raised, sets.permitted & sets.inheritable) or thread.secure_bits & 0x40 != 0
    :keep_caps => thread.secure_bits & 0x20 != 0
    :no_new_privs => false
  }
}

pub proof fn only_an_exec_adds_to_permitted(before: Thread, step: Step, after: Thread) {
  require take_step(before, step) == :done(after), step is not :exec(_)

  claim is_within(after.sets.permitted, before.sets.permitted)
}
