// Reads the value of an option or a step: a set of capabilities, the secure-bits or a user id.
import ./capabilities { Capability, Mask, only }
import ./exec { UserId }
import ./names { all_named }
import ./secure_bits { SecureBit }
import ./set_text

// Why a set or the secure-bits are rejected. Each case has what's at fault, as it was typed: a lone
// number, or a list's first bad item.
pub type BadValue = unreadable(Text) | leading_minus(Text) | octal(Text)

// Reads one item of a list, in lower case.
fn read_item(item: Str) -> Mask? {
  if item == "none" { return 0 }
  if item == "all" { return all_named }
  if item.strip_prefix("0x") is some(digits) { return read_hex(digits) }

  // /proc/PID/status prints 16 digits with no 0x. Any shorter number could be a mask or a
  // capability's number, so it's rejected.
  if item.size == 16 and read_hex(item) is some(mask) { return mask }
  if item.strip_prefix("cap_") is some(rest) and rest.parse_digits(10) is some(number) {
    return only(try Capability.of(number))
  }

  only(try names.find(item.trim_prefix("cap_")))
}

fn read_hex(digits: Str) -> u64? {
  if digits.is_empty() { return none }
  var value: u64 = 0
  for digit in digits.bytes {
    value = (try value.checked_mul(16)) | u64(try digit.to_digit(16))
  }

  value
}

// A set of capabilities on the command line. It's a list that's read from left to right, in which a
// minus takes an item away, as in all,-sys_admin.
pub data CapabilityList { mask: Mask }

pub CapabilityList is Shown {
  fn text(self) -> Text { set_text.short_list(@mask) }
}

pub CapabilityList is FromText {
  misfit = "must be capability names with commas, a hex mask such as 0x3000, all or none"

  fn read(text: Str) -> CapabilityList? {
    read_capabilities(text) catch _ { return none }
  }
}

pub fn read_capabilities(text: Str) -> CapabilityList {
  // With nothing before it, a minus could take from the option's default or from the empty set.
  if text.starts_with("-") { fail BadValue.leading_minus(text.cut(',').0) }

  var mask: Mask = 0
  for item in text.split(',') {
    members = read_item(item.trim_prefix("-").lower_ascii()) else fail BadValue.unreadable(item)
    mask = if item.starts_with("-") { mask & ~members } else { mask | members }
  }

  CapabilityList { mask }
}

// capsh prints the secure-bits 0x2f as 057.
fn may_be_octal(text: Str) -> Bool {
  text.size >= 2 and text.starts_with("0") and text.bytes.all(byte => byte.is_digit())
}

// The secure-bits on the command line, as a number or a list of names.
pub data SecureBits { bits: u32 }

pub SecureBits is Shown {
  fn text(self) -> Text { "0x{@bits.hex(1)}" }
}

pub SecureBits is FromText {
  misfit = "must be a 32-bit number, or names with commas, such as noroot,noroot_locked"

  fn read(text: Str) -> SecureBits? {
    read_secure_bits(text) catch _ { return none }
  }
}

pub fn read_secure_bits(text: Str) -> SecureBits {
  if may_be_octal(text) { fail BadValue.octal(text) }

  lower = text.lower_ascii()
  if lower == "none" { return SecureBits { bits: 0 } }
  number = if lower.strip_prefix("0x") is some(digits) { read_hex(digits) } else { lower.to_u64() }
  if number is some(value) {
    return SecureBits { bits: u32.of(value) else fail BadValue.unreadable(text) }
  }

  var bits: u32 = 0
  for item in text.split(',') {
    bit = SecureBit.from_name(item.lower_ascii().trim_prefix("secbit_"))
      else fail BadValue.unreadable(item)
    bits |= bit.mask
  }

  SecureBits { bits }
}

const max_user: UserId = 4_294_967_294

// A user on the command line. It isn't just a ranged number, since std/cli wouldn't give the range
// for an id that's too large for an Int.
pub data User { id: UserId } where id <= max_user

pub User is Shown {
  fn text(self) -> Text { "{@id}" }
}

pub User is FromText {
  misfit = "has to be an integer from 0 to {max_user}"

  fn read(text: Str) -> User? {
    id = try UserId.of(try text.to_int())
    if id <= max_user { User { id } } else { none }
  }
}
