// Capabilities, secure-bits and users as people write them.
import ./capabilities { Capability, Mask, has, only }
import ./exec { UserId }
import ./secure_bits { SecureBit }

// These are in the order of their bits, as in <linux/capability.h>.
const capability_names: List<Text> = """
  chown dac_override dac_read_search fowner fsetid kill setgid setuid setpcap linux_immutable
  net_bind_service net_broadcast net_admin net_raw ipc_lock ipc_owner sys_module sys_rawio
  sys_chroot sys_ptrace sys_pacct sys_admin sys_boot sys_nice sys_resource sys_time sys_tty_config
  mknod lease audit_write audit_control setfcap mac_override mac_admin syslog wake_alarm
  block_suspend audit_read perfmon bpf checkpoint_restore
  """.words()
  .map(word => "{word}")

// Every capability that has a name, which is what "all" means.
pub const all_named: Mask = (u64(1) << capability_names.size) - 1

// A capability with no name goes by its number, as in cap_41.
fn capability_name(capability: Capability) -> Text {
  capability_names.get(capability) else "cap_{capability}"
}

pub fn list(mask: Mask) -> List<Text> {
  var names = List<Text>()
  for capability in 0..64 {
    if has(mask, capability) { names.push(capability_name(capability)) }
  }

  names
}

const max_spelled_out = 20

// Joins the names with commas. A set with most of them is written as in all,-sys_admin,cap_41.
pub fn short_list(mask: Mask) -> Text {
  if (mask & all_named).count_ones() <= max_spelled_out { return list(mask).join(",") }
  var text = "all"
  for name in list(all_named & ~mask) { text.add(",-{name}") }
  for name in list(mask & ~all_named) { text.add(",{name}") }
  text
}

// Why a list is refused. Each case has the first item that's at fault, as it was typed.
pub type BadList = unreadable(Text) | leading_minus(Text) | octal(Text)

// Reads one item of a list, in lower case.
fn read_item(item: Str) -> Mask? {
  if item == "none" { return 0 }
  if item == "all" { return all_named }
  if item.strip_prefix("0x") is some(digits) { return read_hex(digits) }

  // /proc/PID/status prints 16 digits with no 0x. Any shorter number could be a mask or a
  // capability's number, so it's refused.
  if item.size == 16 and read_hex(item) is some(mask) { return mask }
  if item.strip_prefix("cap_") is some(rest) and rest.parse_digits(10) is some(number) {
    return only(try Capability.of(number))
  }

  only(try Capability.of(try capability_names.find(item.trim_prefix("cap_"))))
}

fn read_hex(digits: Str) -> u64? {
  if digits.is_empty() { return none }
  var value: u64 = 0
  for digit in digits.bytes {
    value = (try value.checked_mul(16)) | u64(try digit.to_digit(16))
  }

  value
}

// A set of capabilities on the command line. It's a list that's read from left to right, in which a
// minus takes an item away, as in all,-sys_admin.
pub data CapabilityList { mask: Mask }

pub CapabilityList is Shown {
  fn text(self) -> Text {
    if @mask == 0 { "none" } else if @mask == all_named { "all" } else { list(@mask).join(",") }
  }
}

pub CapabilityList is FromText {
  misfit = "must be capability names with commas, a hex mask such as 0x3000, all or none"

  fn read(text: Str) -> CapabilityList? {
    read_capabilities(text) catch _ { return none }
  }
}

pub fn read_capabilities(text: Str) -> CapabilityList {
  // With nothing before it, a minus could take from the option's default or from the empty set.
  if text.starts_with("-") { fail BadList.leading_minus(text.cut(',').0) }

  var mask: Mask = 0
  for item in text.split(',') {
    members = read_item(item.trim_prefix("-").lower_ascii()) else fail BadList.unreadable(item)
    mask = if item.starts_with("-") { mask & ~members } else { mask | members }
  }

  CapabilityList { mask }
}

// capsh prints the secure-bits 0x2f as 057.
fn may_be_octal(text: Str) -> Bool {
  text.size >= 2 and text.starts_with("0") and text.bytes.all(byte => byte.is_digit())
}

// The secure-bits on the command line, as a number or a list of names.
pub data SecureBits { bits: u32 }

pub SecureBits is Shown {
  fn text(self) -> Text { "0x{@bits.hex(1)}" }
}

pub SecureBits is FromText {
  misfit = "must be a 32-bit number, or names with commas, such as noroot,noroot_locked"

  fn read(text: Str) -> SecureBits? {
    read_secure_bits(text) catch _ { return none }
  }
}

pub fn read_secure_bits(text: Str) -> SecureBits {
  if may_be_octal(text) { fail BadList.octal(text) }

  lower = text.lower_ascii()
  if lower == "none" { return SecureBits { bits: 0 } }
  number = if lower.strip_prefix("0x") is some(digits) { read_hex(digits) } else { lower.to_u64() }
  if number is some(value) {
    return SecureBits { bits: u32.of(value) else fail BadList.unreadable(text) }
  }

  var bits: u32 = 0
  for item in text.split(',') {
    bit = SecureBit.from_name(item.lower_ascii().trim_prefix("secbit_"))
      else fail BadList.unreadable(item)
    bits |= bit.mask
  }

  SecureBits { bits }
}

const max_user: UserId = 4_294_967_294

// A user on the command line. It isn't just a ranged number, since std/cli wouldn't give the range
// for an id that's too large for an Int.
pub data User { id: UserId } where id <= max_user

pub User is Shown {
  fn text(self) -> Text { "{@id}" }
}

pub User is FromText {
  misfit = "has to be an integer from 0 to {max_user}"

  fn read(text: Str) -> User? {
    id = try UserId.of(try text.to_int())
    if id <= max_user { User { id } } else { none }
  }
}
