// Compares whole launches with a model that's written from NOTES.md's rules, on sets of numbers.
import random { Rng }
import ./capabilities { Mask }
import ./exec { File }
import ./reference

type Bits = Set<Int>

// The model has its own numbers for root and each bit, so that a slip in the code's is caught.
const root_id: u32 = 0

// Capabilities, from <linux/capability.h>.
const setuid = 7
const setpcap = 8

// Secure-bits, from <linux/securebits.h>.
const no_setuid_fixup = 2
const keep_caps = 4
const keep_caps_locked = 5
const no_cap_ambient_raise = 6

data Model {
  permitted: Bits,
  effective: Bits,
  inheritable: Bits,
  bounding: Bits,
  ambient: Bits,
  secure_bits: Bits,
  uid: u32,
  euid: u32,
  no_new_privs: Bool,
}

fn bits_of(mask: Mask) -> Bits {
  var bits = Set<Int>()
  for bit in 0..64 {
    if (mask >> bit) & 1 == 1 { bits.add(bit) }
  }

  bits
}

fn mask_of(bits: Bits) -> Mask { bits.keys().sum(bit => u64(1) << bit) }

fn Model.thread(self) -> Thread {
  Thread {
    sets: Sets {
      permitted: mask_of(@permitted),
      effective: mask_of(@effective),
      inheritable: mask_of(@inheritable),
      bounding: mask_of(@bounding),
      ambient: mask_of(@ambient),
    },
    real_user: @uid,
    effective_user: @euid,
    secure_bits: u32(mask_of(@secure_bits)),
    no_new_privs: @no_new_privs,
  }
}

// Each of these returns false, and changes nothing, if the step fails. An exec is predicted without
// no_new_privs or a nosuid mount, which the model applies by itself.
fn Model.exec(edit self, given: File) -> Bool {
  // A setgid bit clears ambient and does nothing else, like any privileged file on a nosuid mount.
  is_privileged = given.has_capabilities or given.is_setuid or given.is_setgid
  file = if given.is_nosuid { File { is_setgid: is_privileged } } else { given }
  changes_user = file.is_setuid and not @no_new_privs
  acting = if changes_user { file.owner } else { @euid }
  thread = Thread { ..@thread(), no_new_privs: false }
  :runs(uncut) =
    reference.predict(Exec { thread, file: File { ..file, owner: acting } }) else return false

  permitted = bits_of(uncut.permitted)
  is_cut = @no_new_privs and not @permitted.has_all(permitted)
  @permitted = if is_cut { permitted.intersection(@permitted) } else { permitted }
  @effective = bits_of(uncut.effective).intersection(@permitted)
  @ambient = bits_of(uncut.ambient)
  @euid = if is_cut { @uid } else { acting }
  @secure_bits.retain(bit => bit != keep_caps)
  true
}

fn Model.user(edit self, id: u32) -> Bool {
  if not @effective.has(setuid) and not [@uid, @euid].has(id) { return false }
  if not @secure_bits.has(no_setuid_fixup) {
    if [@uid, @euid].has(root_id) and id != root_id {
      @ambient = Set()
      if not @secure_bits.has(keep_caps) {
        @permitted = Set()
        @effective = Set()
      }
    }

    if @euid != id and @euid == root_id { @effective = Set() }
    if @euid != id and id == root_id { @effective = @permitted }
  }

  @uid = id
  @euid = id
  true
}

fn Model.caps(edit self, given: launch.NewSets) -> Bool {
  permitted = given.permitted.map(mask => bits_of(mask)) else @permitted
  effective = given.effective.map(mask => bits_of(mask)) else @effective
  inheritable = given.inheritable.map(mask => bits_of(mask)) else @inheritable
  if not @permitted.has_all(permitted) or not permitted.has_all(effective) { return false }
  for bit in inheritable.difference(@inheritable) {
    if not @bounding.has(bit) or not (@permitted.has(bit) or @effective.has(setpcap)) {
      return false
    }
  }

  self = Model {
    ..self,
    permitted,
    effective,
    inheritable,
    ambient: @ambient.intersection(permitted).intersection(inheritable),
  }

  true
}

fn Model.step(edit self, step: launch.Step) -> Bool {
  match step {
    :exec(file) => return @exec(file)
    :user(id) => return @user(id)
    :caps(given) => return @caps(given)
    :drop(mask) => {
      if not @effective.has(setpcap) { return false }
      @bounding = @bounding.difference(bits_of(mask))
    }
    :raise(mask) => {
      is_held = @permitted.has_all(bits_of(mask)) and @inheritable.has_all(bits_of(mask))
      if not is_held or @secure_bits.has(no_cap_ambient_raise) { return false }
      @ambient = @ambient.union(bits_of(mask))
    }
    :keep_caps => {
      if @secure_bits.has(keep_caps_locked) { return false }
      @secure_bits.add(keep_caps)
    }
    :no_new_privs => @no_new_privs = true
  }

  true
}

fn Model.named_sets(self) -> List<(Text, Bits)> {
  [
    ("permitted", @permitted),
    ("effective", @effective),
    ("inheritable", @inheritable),
    ("bounding", @bounding),
    ("ambient", @ambient),
  ]
}

fn change_line(name: Str, verb: Str, bits: Bits) -> Text {
  if bits.is_empty() { "" } else { "  {name} {verb} {set_text.short_list(mask_of(bits))}\n" }
}

fn model_output(start: Model, lines: [Line]) -> Text {
  var model = copy start, text = ""
  for line in lines {
    before = model.named_sets()
    text.add("line {line.number}: {script.first_word(line.step)}\n")
    if not model.step(line.step) {
      text.add("  fails with EPERM\n")
      break
    }

    for at, (name, after) in model.named_sets() {
      text.add(change_line(name, "loses", before[at].1.difference(after)))
      text.add(change_line(name, "gains", after.difference(before[at].1)))
    }
  }

  text.add("\nuid {model.uid} euid {model.euid}\n")
  for (name, bits) in model.named_sets() {
    text.add("{name.pad_end(13)}0x{mask_of(bits).hex(16)}\n")
  }

  text
}

// With so few capabilities and users, steps often meet. The bits are kill, setuid, setpcap and
// cap_63.
fn any_mask(edit rng: Rng) -> Mask { rng.next() & 0x8000_0000_0000_01a0 }

fn most_bits(edit rng: Rng) -> Mask { any_mask(edit rng) | any_mask(edit rng) }

fn maybe_mask(edit rng: Rng) -> Mask? {
  if rng.chance(0.5) { most_bits(edit rng) } else { none }
}

fn any_user(edit rng: Rng) -> u32 { u32(rng.below(3)) }

fn any_model(edit rng: Rng) -> Model {
  permitted = most_bits(edit rng)
  inheritable = any_mask(edit rng)

  Model {
    permitted: bits_of(permitted),
    effective: bits_of(permitted & most_bits(edit rng)),
    inheritable: bits_of(inheritable),
    bounding: bits_of(most_bits(edit rng)),
    ambient: bits_of(permitted & inheritable & any_mask(edit rng)),
    secure_bits: bits_of(rng.next() & rng.next() & 0xff),
    uid: any_user(edit rng),
    euid: any_user(edit rng),
    no_new_privs: rng.chance(0.2),
  }
}

fn any_file(edit rng: Rng) -> File {
  file = File {
    owner: any_user(edit rng),
    is_setuid: rng.chance(0.4),
    is_setgid: rng.chance(0.1),
    is_nosuid: rng.chance(0.25),
  }

  if rng.chance(0.6) { return file }
  File {
    ..file,
    has_capabilities: true,
    permitted: any_mask(edit rng),
    inheritable: any_mask(edit rng),
    is_effective: rng.chance(0.5),
  }
}

fn any_step(edit rng: Rng) -> launch.Step {
  match rng.below(14) {
    0..=3 => :exec(any_file(edit rng))
    4..=5 => :user(any_user(edit rng))
    6 => :drop(any_mask(edit rng))
    7..=9 => :caps(launch.NewSets {
      permitted: maybe_mask(edit rng),
      effective: maybe_mask(edit rng),
      inheritable: maybe_mask(edit rng),
    })
    10..=11 => :raise(any_mask(edit rng))
    12 => :keep_caps
    else => :no_new_privs
  }
}

test "a launch prints what the model does" (seed: u64) {
  var rng = random.new(seed)
  start = any_model(edit rng)

  // A step that fails is tried and then left out, so that launches get somewhere.
  var model = copy start, lines = List<Line>()
  for number in 1..=20 {
    line = Line { number, step: any_step(edit rng) }
    succeeded = model.step(line.step)
    tried = lines + [line]
    transcript = describe_launch(start.thread(), tried)
    expect transcript.output == model_output(start, tried)
    expect transcript.has_failed == not succeeded
    expect transcript.messages.any(text => text.contains(" fails, since ")) == not succeeded
    if succeeded { lines.push(line) }
  }
}
