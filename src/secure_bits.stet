// A thread's secure-bits, with the names and numbers of <linux/securebits.h>.

// Only noroot changes what an exec grants. A thread may also have bits that aren't here.
pub table SecureBit           | mask: u32 {
  noroot                      | 1 << 0
  noroot_locked               | 1 << 1
  no_setuid_fixup             | 1 << 2
  no_setuid_fixup_locked      | 1 << 3
  keep_caps                   | 1 << 4
  keep_caps_locked            | 1 << 5
  no_cap_ambient_raise        | 1 << 6
  no_cap_ambient_raise_locked | 1 << 7
}
