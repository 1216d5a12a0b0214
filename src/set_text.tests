import ./capabilities { only }
import ./values { CapabilityList }

test "a short list starts with all only if over 20 of its capabilities have names" {
  expect short_list(0x2021 | only(41)) == "chown,kill,net_raw,cap_41"
  expect short_list(all_named) == "all"
  expect short_list((all_named & ~0x21) | only(41) | only(63)) == "all,-chown,-kill,cap_41,cap_63"
  expect short_list(0x0f_ffff | ~all_named).starts_with("chown,dac_override,")
  expect short_list(0x1f_ffff).starts_with("all,-sys_admin,-sys_boot,")
}

test "a short list reads back as the same set" (mask: Mask) {
  set = each(mask, ~mask)
  expect CapabilityList.read(short_list(set)) == CapabilityList { mask: set }
}
