// The packed version for a batch that a policy checker keeps. Predicting a large batch is limited
// by memory, so an exec takes 49 bytes here and its outcome 9, where lists take 88 and 48.

part packed_batch_proof

import masks
import ./capabilities { Mask, has, only, same_members_are_equal }
import ./exec { Exec, Outcome, Sets, root }
import ./reference
import ./secure_bits { SecureBit }

const block_size = 64

// An exec's place in its block.
type Lane = Int where 0 <= it < block_size

// A mask for each of a block's execs.
type Column = [Mask; block_size]

// A bit for each of a block's execs.
type Flags = u64

// What the rules read of 64 execs. The threads' effective sets never matter. A file on a nosuid
// mount is stored as an ordinary one, except that it may still clear ambient.
data Block {
  permitted: Column = [0; block_size],
  inheritable: Column = [0; block_size],
  bounding: Column = [0; block_size],
  ambient: Column = [0; block_size],
  file_permitted: Column = [0; block_size],
  file_inheritable: Column = [0; block_size],
  real_user_is_root: Flags = 0,
  effective_user_is_root: Flags = 0,
  has_noroot: Flags = 0,
  no_new_privs: Flags = 0,
  has_capabilities: Flags = 0,
  is_effective: Flags = 0,
  owner_is_root: Flags = 0,
  is_setuid: Flags = 0,
  clears_ambient: Flags = 0,
}

inline fn with_flag(flags: Flags, lane: Lane, is_set: Bool) -> Flags {
  claim every other in 0..block_size {
    has(result, other) == if other == lane { is_set } else { has(flags, other) }
  } by bits

  (flags & ~only(lane)) | (u64(is_set) << lane)
}

inline fn Block.put(edit self, lane: Lane, exec: Exec) {
  claim @holds(lane, exec)
  claim every other in 0..lane {
    every earlier: Exec {
      if (old self).holds(other, earlier) { @holds(other, earlier) }
    }
  }

  Exec { thread, file } = exec
  file_counts = not file.is_nosuid
  is_privileged = file.has_capabilities | file.is_setuid | file.is_setgid
  @permitted[lane] = thread.sets.permitted
  @inheritable[lane] = thread.sets.inheritable
  @bounding[lane] = thread.sets.bounding
  @ambient[lane] = thread.sets.ambient
  @file_permitted[lane] = if file_counts { file.permitted } else { 0 }
  @file_inheritable[lane] = if file_counts { file.inheritable } else { 0 }
  @real_user_is_root = with_flag(@real_user_is_root, lane, thread.real_user == root)
  @effective_user_is_root = with_flag(@effective_user_is_root, lane, thread.effective_user == root)
  @has_noroot = with_flag(@has_noroot, lane, thread.secure_bits & SecureBit.noroot.mask != 0)
  @no_new_privs = with_flag(@no_new_privs, lane, thread.no_new_privs)
  @has_capabilities = with_flag(@has_capabilities, lane, file.has_capabilities & file_counts)
  @is_effective = with_flag(@is_effective, lane, file.is_effective & file_counts)
  @owner_is_root = with_flag(@owner_is_root, lane, file.owner == root)
  @is_setuid = with_flag(@is_setuid, lane, file.is_setuid & file_counts)
  @clears_ambient = with_flag(@clears_ambient, lane, is_privileged)
}

// A block's outcomes. Each needs only one new mask, since ambient is kept or cleared, and effective
// is the new permitted set or the new ambient set.
data Answers {
  permitted_or_missing: Column = [0; block_size],
  is_refused: Flags = 0,
  raises_permitted: Flags = 0,
}

inline fn Block.from_file(self, lane: Lane) -> Mask {
  (@file_permitted[lane] & @bounding[lane]) | (@file_inheritable[lane] & @inheritable[lane])
}

inline fn Block.ungranted(self, lane: Lane) -> Mask { @file_permitted[lane] & ~@from_file(lane) }

inline fn Block.predict(self, edit answers: Answers) {
  claim answers.are_for(self)

  changes_user = @is_setuid & ~@no_new_privs
  becomes_root = (changes_user & @owner_is_root) | (~changes_user & @effective_user_is_root)
  gets_all = ~@has_noroot & (@real_user_is_root | (becomes_root & ~@has_capabilities))
  raises_permitted = @is_effective | (gets_all & becomes_root)
  is_refused = @is_effective & masks.bitmask_x64(lane => @ungranted(lane) != 0)

  for lane in 0..block_size {
    ambient = if has(@clears_ambient, lane) { 0 } else { @ambient[lane] }
    from_root = if has(gets_all, lane) { @bounding[lane] | @inheritable[lane] } else { 0 }
    permitted = @from_file(lane) | ambient | from_root
    answers.permitted_or_missing[lane] = if has(is_refused, lane) {
      @ungranted(lane)
    } else {
      permitted
    }
  }

  // This is a pass of its own, so that a block with nothing to cut never loads the permitted
  // column.
  is_cut = @no_new_privs & ~is_refused
  if is_cut != 0 {
    for lane in 0..block_size {
      answers.permitted_or_missing[lane] &= if has(is_cut, lane) { @permitted[lane] } else { ~0 }
    }
  }

  answers.is_refused = is_refused
  answers.raises_permitted = raises_permitted

  // Each lane follows the rules for one exec, and so agrees with the reference.
  prove every lane in 0..block_size { answers.is_for(self, lane) }
  prove every lane in 0..block_size {
    every exec: Exec {
      if @holds(lane, exec) { answers.outcome(self, lane) == reference.predict(exec) }
    }
  } by {
    lane_agrees(self, answers, lane, exec)
  }
}

inline fn Answers.outcome(self, block: Block, lane: Lane) -> Outcome {
  if has(@is_refused, lane) { return :refused(@permitted_or_missing[lane]) }
  permitted = @permitted_or_missing[lane]
  ambient = if has(block.clears_ambient, lane) { 0 } else { block.ambient[lane] }

  :runs(Sets {
    permitted,
    effective: if has(@raises_permitted, lane) { permitted } else { ambient },
    inheritable: block.inheritable[lane],
    bounding: block.bounding[lane],
    ambient,
  })
}

// Asks memory for each cache line of the columns that every block needs.
inline fn Block.prefetch(self) {
  for lane in 0..block_size by 8 {
    @inheritable.prefetch(lane)
    @bounding.prefetch(lane)
    @ambient.prefetch(lane)
    @file_permitted.prefetch(lane)
    @file_inheritable.prefetch(lane)
  }
}

simd fn predict_blocks(blocks: [Block], edit answers: [Answers]) {
  require answers.size == blocks.size
  claim every at in 0..blocks.size { answers[at].are_for(blocks[at]) }

  for at in 0..blocks.size {
    if at + 1 < blocks.size { blocks[at + 1].prefetch() }
    blocks[at].predict(edit answers[at])
  }
}

// How many blocks a core takes at a time.
const blocks_per_chunk = 64

// Add the execs, call predict_all, and then read each one's outcome.
pub type Batch {
  blocks: List<Block> = [],
  answers: List<Answers> = [],
  pub readonly size: Size = 0,
  pub readonly predicted: Size = 0,  // How many execs there were at the last predict_all.
  pub readonly execs: ProofOnly<List<Exec>> = proof_only([]),  // Only claims have these.
}
  claim @predicted <= @size == @execs.size
  claim @answers.size == @blocks.size == (@size + block_size - 1) / block_size
  claim every index in 0..@size {
    @blocks[index / block_size].holds(index % block_size, @execs[index])
  }
  claim every index in 0..@predicted {
    @answers[index / block_size].outcome(@blocks[index / block_size], index % block_size)
      == reference.predict(@execs[index])
  }

pub fn Batch.new() -> Batch {
  claim result.size == 0

  Batch {}
}

pub fn Batch.add(edit self, exec: Exec) {
  claim @execs == old @execs + [exec]
  claim @predicted == old @predicted

  if @size % block_size == 0 {
    @blocks.push(Block {})
    @answers.push(Answers {})
  }

  @blocks[@size / block_size].put(@size % block_size, exec)
  @size += 1
  @execs = proof_only(@execs + [exec])
}

// Works out the outcome of every exec that has been added, on all cores.
pub fn Batch.predict_all(edit self) {
  claim @execs == old @execs and @predicted == @size

  blocks = @blocks[..]
  @answers.parallel_chunks(blocks_per_chunk, (start, edit chunk) => {
    invariant every at in 0..min(start, @answers.size) { @answers[at].are_for(@blocks[at]) }

    predict_blocks(blocks[start..start + chunk.size], edit chunk)
  })

  @predicted = @size
}

// Execs are numbered from 0, in the order that they were added.
pub inline fn Batch.outcome(self, index: Size) -> Outcome {
  require index < @predicted
  claim result == reference.predict(@execs[index])

  @answers[index / block_size].outcome(@blocks[index / block_size], index % block_size)
}
