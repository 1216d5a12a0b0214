fn mask_of(text: Str) -> Mask? { CapabilityList.read(text)?.mask }

fn bits_of(text: Str) -> u32? { SecureBits.read(text)?.bits }

// The numbers in <linux/capability.h>.
const kernel_capabilities: List<(Text, Int)> = [
  ("chown", 0),
  ("dac_override", 1),
  ("dac_read_search", 2),
  ("fowner", 3),
  ("fsetid", 4),
  ("kill", 5),
  ("setgid", 6),
  ("setuid", 7),
  ("setpcap", 8),
  ("linux_immutable", 9),
  ("net_bind_service", 10),
  ("net_broadcast", 11),
  ("net_admin", 12),
  ("net_raw", 13),
  ("ipc_lock", 14),
  ("ipc_owner", 15),
  ("sys_module", 16),
  ("sys_rawio", 17),
  ("sys_chroot", 18),
  ("sys_ptrace", 19),
  ("sys_pacct", 20),
  ("sys_admin", 21),
  ("sys_boot", 22),
  ("sys_nice", 23),
  ("sys_resource", 24),
  ("sys_time", 25),
  ("sys_tty_config", 26),
  ("mknod", 27),
  ("lease", 28),
  ("audit_write", 29),
  ("audit_control", 30),
  ("setfcap", 31),
  ("mac_override", 32),
  ("mac_admin", 33),
  ("syslog", 34),
  ("wake_alarm", 35),
  ("block_suspend", 36),
  ("audit_read", 37),
  ("perfmon", 38),
  ("bpf", 39),
  ("checkpoint_restore", 40),
]

// The numbers in <linux/securebits.h>.
const kernel_secure_bits: List<(Text, Int)> = [
  ("noroot", 0),
  ("noroot_locked", 1),
  ("no_setuid_fixup", 2),
  ("no_setuid_fixup_locked", 3),
  ("keep_caps", 4),
  ("keep_caps_locked", 5),
  ("no_cap_ambient_raise", 6),
  ("no_cap_ambient_raise_locked", 7),
]

test "every capability is read and printed by the kernel's name" {
  for (name, number) in kernel_capabilities {
    mask = u64(1) << number
    expect mask_of(name) == mask
    expect mask_of("CAP_{name.upper_ascii()}") == mask
    expect mask_of("cap_{number}") == mask
    expect names.list(mask) == [name]
  }

  expect names.list(all_named) == kernel_capabilities.map(((name, _)) => name)
  expect names.list(u64(1) << 41) == ["cap_41"]
}

test "every secure-bit is read by the kernel's name" {
  for (name, number) in kernel_secure_bits {
    expect bits_of(name) == u32(1) << number
    expect bits_of("SECBIT_{name.upper_ascii()}") == u32(1) << number
  }
}

test "a set can be names in either case, a bit with no name, all or none" {
  expect mask_of("CAP_SYS_ADMIN,cap_net_raw") == (1 << 21) | (1 << 13)
  expect mask_of("cap_63") == u64(1) << 63
  expect mask_of("all") == 0x1ff_ffff_ffff
  expect mask_of("none") == 0
}

test "a list is read from left to right" {
  expect mask_of("all,-chown,-0x6") == 0x1ff_ffff_fff8
  expect mask_of("none,-chown,chown") == 1
  expect mask_of("chown,chown") == 1
}

test "a mask reads back from its names and from its hex" (mask: Mask) {
  expect mask_of("{CapabilityList { mask }}") == mask
  expect mask == 0 or mask_of(names.list(mask).join(",")) == mask
  expect mask_of("0x{mask.hex(1)}") == mask
  expect mask_of(mask.hex(16)) == mask
}

test "what isn't clearly a set is rejected" {
  expect mask_of(each("", ",", "chown,", "-", "--chown", "chwon", "cap_", "cap_all", "é")) is none
  expect mask_of(each("13", "3000", "0x", "0xg", "0x+1", "0x10000000000000000", "cap_64")) is none
  expect mask_of(each("-chown", "-0x1", "-chown,-kill", "-chown,chown", "kill,--chown")) is none
}

test "secure-bits are read by name or by number" {
  expect bits_of("noroot") == 1
  expect bits_of("SECBIT_KEEP_CAPS,no_cap_ambient_raise_locked") == 0x90
  expect bits_of(each("47", "0x2f")) == 47
  expect bits_of(each("0", "none")) == 0
  expect bits_of("0xffffffff") == 0xffff_ffff
  expect bits_of(each("", "root", "noroot,", "-1", "0x", "0x100000000", "4294967296")) is none
}

// C and capsh take a leading 0 for octal, and a person may only mean it as padding.
test "secure-bits are never taken for other bits, however the number is written" (bits: u32) {
  zeros = "0".repeat(each(1, 2, 30))
  expect bits_of("{bits}") == bits
  expect bits_of("0x{bits.hex(1)}") == bits and bits_of("0x{zeros}{bits.hex(1)}") == bits
  expect bits_of("{zeros}{Int(bits).to_radix(8, 1)}") is none
  expect bits_of("{zeros}{bits}") is none
}
