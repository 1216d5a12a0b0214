// What goes into an exec, and what comes out. The reference and packed versions share these types,
// and none of their rules.
import ./capabilities { Mask, is_subset }

pub type UserId = u32

pub const root: UserId = 0

// The largest id is -1, which Linux keeps for "no user". The command rejects it, but a policy
// checker may pass it.
pub spec fn is_valid_user(id: UserId) -> Bool { id != 0xffff_ffff }

pub type SetName = permitted | effective | inheritable | bounding | ambient

pub data Sets {
  permitted: Mask = 0,
  effective: Mask = 0,
  inheritable: Mask = 0,
  bounding: Mask = 0,
  ambient: Mask = 0,
}

pub fn Sets.get(self, name: SetName) -> Mask {
  match name {
    :permitted => @permitted
    :effective => @effective
    :inheritable => @inheritable
    :bounding => @bounding
    :ambient => @ambient
  }
}

// Linux never lets a thread's sets break these conditions.
pub data Thread {
  sets: Sets,
  real_user: UserId,
  effective_user: UserId,
  secure_bits: u32 = 0,
  no_new_privs: Bool = false,
}
  where is_subset(sets.effective, sets.permitted),
    is_subset(sets.ambient, sets.permitted & sets.inheritable)

pub spec fn Thread.has_valid_users(self) -> Bool {
  is_valid_user(@real_user) and is_valid_user(@effective_user)
}

// The capabilities aren't an optional record, since unpacking one takes a branch that slows the
// packed version by half.
pub data File {
  has_capabilities: Bool = false,  // This can be true of a file whose sets are empty.
  permitted: Mask = 0,
  inheritable: Mask = 0,
  is_effective: Bool = false,  // A file's effective "set" is a single flag.
  owner: UserId = root,
  is_setuid: Bool = false,
  is_setgid: Bool = false,
  is_nosuid: Bool = false,  // It's on a nosuid mount, so the fields above grant nothing.
} where has_capabilities or (permitted == 0 and inheritable == 0 and not is_effective)

pub data Exec { thread: Thread, file: File }

// A refused exec fails with EPERM, because the file needs the capabilities that are missing.
pub type Outcome = runs(Sets) | refused(missing: Mask)
