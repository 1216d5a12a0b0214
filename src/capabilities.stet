// Capabilities, and sets of them as 64-bit masks.

// A capability's number, which is its bit in a mask.
pub type Capability = Int where 0 <= it < 64

pub type Mask = u64

pub fn has(mask: Mask, capability: Capability) -> Bool { (mask >> capability) & 1 == 1 }

pub fn only(capability: Capability) -> Mask { u64(1) << capability }

pub fn is_subset(inner: Mask, outer: Mask) -> Bool {
  claim result == every bit in 0..64 {
    if has(inner, bit) { has(outer, bit) }
  } by bits

  inner & ~outer == 0
}

pub proof fn same_members_are_equal(a: Mask, b: Mask) {
  require every bit in 0..64 { has(a, bit) == has(b, bit) }

  claim a == b by bits
}
