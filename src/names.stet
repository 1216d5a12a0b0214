// The kernel's names for capabilities.
import ./capabilities { Capability, Mask, has }

// These are in the order of their bits, as in <linux/capability.h>.
const capability_names: List<Text> = """
  chown dac_override dac_read_search fowner fsetid kill setgid setuid setpcap linux_immutable
  net_bind_service net_broadcast net_admin net_raw ipc_lock ipc_owner sys_module sys_rawio
  sys_chroot sys_ptrace sys_pacct sys_admin sys_boot sys_nice sys_resource sys_time sys_tty_config
  mknod lease audit_write audit_control setfcap mac_override mac_admin syslog wake_alarm
  block_suspend audit_read perfmon bpf checkpoint_restore
  """.words()
  .map(word => "{word}")

// Every capability that has a name, which is what "all" means.
pub const all_named: Mask = (u64(1) << capability_names.size) - 1

// A capability with no name goes by its number, as in cap_41.
fn capability_name(capability: Capability) -> Text {
  capability_names.get(capability) else "cap_{capability}"
}

// Takes a name in lower case, without its cap_.
pub fn find(name: Str) -> Capability? { Capability.of(try capability_names.find(name)) }

pub fn list(mask: Mask) -> List<Text> {
  var names = List<Text>()
  for capability in 0..64 {
    if has(mask, capability) { names.push(capability_name(capability)) }
  }

  names
}
