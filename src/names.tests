fn mask_of(text: Str) -> Mask? { CapabilityList.read(text)?.mask }

fn bits_of(text: Str) -> u32? { SecureBits.read(text)?.bits }

test "names have the kernel's numbers" {
  expect mask_of("chown") == 1
  expect mask_of("net_bind_service") == 1 << 10
  expect mask_of("CAP_SYS_ADMIN,cap_net_raw") == (1 << 21) | (1 << 13)
  expect mask_of("setfcap") == 1 << 31
  expect mask_of("checkpoint_restore") == 1 << 40
  expect mask_of("cap_63") == u64(1) << 63
  expect mask_of("all") == 0x1ff_ffff_ffff
  expect mask_of("none") == 0
}

test "a list is read from left to right" {
  expect mask_of("all,-chown,-0x6") == 0x1ff_ffff_fff8
  expect mask_of("-chown,chown") == 1
  expect mask_of("chown,chown") == 1
}

test "a mask reads back from its names and from its hex" (mask: Mask) {
  expect mask_of("{CapabilityList { mask }}") == mask
  expect mask_of("0x{mask.hex(1)}") == mask
  expect mask_of(mask.hex(16)) == mask
}

test "what isn't clearly a set is refused" {
  expect mask_of(each("", ",", "chown,", "-", "--chown", "chwon", "cap_", "cap_all", "é")) is none
  expect mask_of(each("13", "3000", "0x", "0xg", "0x+1", "0x10000000000000000", "cap_64")) is none
}

test "secure-bits are read by name or by number" {
  expect bits_of("noroot") == 1
  expect bits_of("SECBIT_KEEP_CAPS,no_cap_ambient_raise_locked") == 0x90
  expect bits_of(each("47", "0x2f")) == 47
  expect bits_of(each("0", "none")) == 0
  expect bits_of("0xffffffff") == 0xffff_ffff
  expect bits_of(each("", "root", "noroot,", "-1", "0x", "0x100000000", "4294967296")) is none
}
