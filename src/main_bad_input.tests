// Bad input to `predict` and `launch`, which is rejected with exit code 2 and no output.
import server/scenarios { CommandResult, run_command }
import ./capabilities { Mask }
import ./main { as_root, rejection, with_tool }
import ./names

// A command that has a value in one place. Its name is what a rejection has to call that place.
data Place { name: Text, arguments: Text, steps: Text = "" }

// Each way to give a user id.
fn places_for_user(id: i128) -> List<Place> {
  [
    Place { name: "--uid", arguments: "predict --uid {id}" },
    Place { name: "--euid", arguments: "predict --uid 7 --euid {id}" },
    Place { name: "--setuid", arguments: "predict --uid 7 --setuid={id}" },
    Place { name: "--uid", arguments: "launch --uid {id}" },
    Place { name: "--euid", arguments: "launch --uid 7 --euid={id}" },
    Place { name: "line 2", arguments: "launch {as_root}", steps: "exec\nuser {id}" },
    Place { name: "line 2", arguments: "launch {as_root}", steps: "exec\nexec --setuid {id}" },
  ]
}

// The options that the help shows with this word for their value. So a new one is tested too.
fn options_taking(word: Str) -> List<Text> {
  found = run_command("predict --help").stdout.lines().filter_map(line => {
    if line.words().get(1) == word { line.words().first().map(name => "{name}") } else { none }
  })

  expect not found.is_empty()
  found
}

// Each way to give a set of capabilities.
fn places_for_set(list: Str) -> List<Place> {
  var places = List<Place>()
  for option in options_taking("SET") {
    places.push(Place { name: option, arguments: "predict --uid 0 {option}={list}" })
    is_files = option.starts_with("--file-")
    if not is_files {
      places.push(Place { name: option, arguments: "launch --uid 0 {option} '{list}'" })
    }

    if option is "--bounding" | "--ambient" { continue }
    step = "{if is_files { "exec" } else { "caps" }} {option}{if list == "" { "=" } else { " " }}"
    places.push(Place {
      name: "line 2: {option}",
      arguments: "launch --uid 0",
      steps: "exec\n{step}{list}",
    })
  }

  // Without its list, a step just has too few words.
  if list == "" { return places }
  for step in ["drop", "raise"] {
    places.push(Place { name: "line 2", arguments: "launch --uid 0", steps: "exec\n{step} {list}" })
  }

  places
}

// Each way to give the secure-bits.
fn places_for_secure_bits(bits: Str) -> List<Place> {
  options_taking("BITS").flat_map(option => [
    Place { name: option, arguments: "predict --uid 0 {option}={bits}" },
    Place { name: option, arguments: "launch --uid 0 {option} '{bits}'" },
  ])
}

fn check_user(id: i128) {
  for place in places_for_user(id) {
    if 0 <= id <= 4_294_967_294 {
      expect run_command(place.arguments, place.steps).exit_code == 0
    } else {
      message = rejection(place.arguments, place.steps)
      expect message.contains(place.name) and message.contains("from 0 to 4294967294")
    }
  }
}

// A message starts with the place. The typo is all that it may quote, and just as it was typed.
fn expect_blamed(place: Place, typo: Str, message: Str) {
  expect message.starts_with("execcaps: {place.name}")
  quoted = message.split('"').list()
  if typo == "" {
    expect quoted.size == 1 and message.contains("empty")
  } else {
    expect quoted.size == 3 and quoted[1] == typo
  }
}

// None of these is a capability or a secure-bit.
table Typo    | text: Str {
  misspelled  | "net_rwa"
  in_capitals | "CAP_Kil"
  removed     | "-chwon"
  bad_hex     | "0xg"
  no_such_bit | "cap_64"
  with_equals | "kill=ep"
  not_ascii   | "é"
  empty       | ""
}

// Options and steps

test "predict rejects a wrong option, or a thread that can't exist" with scenarios {
  with_tool(() => {
    expect rejection("predict --uid 7 --effective kill").contains("--effective has to be within")
    expect rejection("predict --uid 7 --ambient kill --permitted kill")
      .contains("--ambient has to be")
    expect rejection("predict --uid 7 --ambient kill --inheritable kill")
      .contains("--ambient has to be")
    expect rejection("predict").contains("--uid is needed")
    expect rejection("predict --uid 4294967296").contains("--uid")
    expect rejection("predict --uid 7 --bounding kil").contains("--bounding")
    expect rejection("predict --uid 7 --bounding kill --bounding bpf").contains("was given twice")
  })
}

test "launch takes only the options of a thread that can exist" with scenarios {
  with_tool(() => {
    expect rejection("launch").contains("--uid is needed")
    expect rejection("launch --uid 7 --effective kill").contains("--effective has to be within")
    expect rejection("launch --uid 7 --setuid 0").contains("unknown option")
    expect rejection("launch --uid 1000 --nosuid").contains("unknown option --nosuid")
  })
}

test "a malformed line means no output, even after a step that would fail" with scenarios {
  stderr = "execcaps: line 4: unknown option --ambient\n"
  with_tool(() => {
    expect run_command("launch --uid 1000", input: "exec\nuser 0\n\nexec --ambient kill\n")
      == CommandResult { exit_code: 2, stderr }
  })
}

test "a step can't give an option's value twice" with scenarios {
  with_tool(() => {
    expect rejection("launch --uid 1000", "exec\nexec --setuid 0 --setuid=33\n")
      == "execcaps: line 2: --setuid was given twice\n"
  })
}

// User ids

test "user id 4294967295 is rejected, since it means no user" with scenarios {
  with_tool(() => {
    expect rejection("launch {as_root}", "user 4294967295\nexec\n").contains("0 to 4294967294")
    expect rejection("predict --uid 1000 --setuid 4294967295").contains("0 to 4294967294")
  })
}

test "a user id is accepted just when it's in range, and a rejection gives the range" (id: i128)
    with scenarios {
  with_tool(() => check_user(id))
}

test "user ids at the ends of the range are accepted, and those beyond them rejected"
    with scenarios {
  id: i128 = each(-1, 0, 4_294_967_294, 4_294_967_295, 4_294_967_296, 99_999_999_999_999_999_999)
  with_tool(() => check_user(id))
}

// Sets and secure-bits

test "a rejection names a mistyped capability, and doesn't mention a minus" with scenarios {
  steps = "keep-caps\ndrop all,-net_bind_service,-dac_override,-dac_read_search,-setuid,-setgid,"
    + "-sys_chroot,-audit_write,-net_rwa\n"
  with_tool(() => {
    in_option = rejection("predict --uid 1000 --bounding kill,bpf,net_rwa,chown")
    expect in_option.contains("--bounding") and in_option.contains("net_rwa")
    in_step = rejection("launch {as_root}", steps)
    expect in_step.contains("line 2") and in_step.contains("net_rwa")
    expect not in_option.contains("minus") and not in_step.contains("minus")
  })
}

test "a rejection quotes a list's first bad item, and only gives advice that fits" (
  good_before: List<Bool>,
  typo: Typo,
  later: List<Typo>,
) with scenarios {
  rest = [typo.text] + later.map(other => other.text)
  set = (good_before.map(is_all => if is_all { "all" } else { "kill,-0x6" }) + rest).join(",")
  bits =
    (good_before.map(is_first => if is_first { "noroot" } else { "keep_caps" }) + rest).join(",")
  with_tool(() => {
    for place in places_for_set(set) {
      message = rejection(place.arguments, place.steps)
      expect_blamed(place, typo.text, message)
      expect message.contains("minus") == set.starts_with("-")
    }

    for place in places_for_secure_bits(bits) {
      message = rejection(place.arguments, place.steps)
      expect_blamed(place, typo.text, message)
      expect not message.contains("minus") and not message.contains("hex")
    }
  })
}

test "a rejection blames the right item of a list that's empty, starts with a minus or is very long"
    with scenarios {
  (list, typo) = each(
    ("", ""),
    ("-kill,chwon", "-kill"),
    ("{"checkpoint_restore,".repeat(500)}net_rwa,chwon", "net_rwa"),
  )
  with_tool(
    () => for place in places_for_set(list) {
      message = rejection(place.arguments, place.steps)
      expect_blamed(place, typo, message)
      expect message.contains("all,-sys_admin") == list.starts_with("-")
    }
  )
}

test "a set that starts with a minus is rejected, and the message says what to write"
    with scenarios {
  with_tool(() => {
    expect rejection("predict --uid 0 --bounding=-sys_admin").contains("all,-sys_admin")
    expect rejection("launch {as_root}", "drop -kill\n").contains("A minus can't come first")
  })
}

test "a rejection says that an item in the middle of a list is empty" with scenarios {
  with_tool(() => {
    expect rejection("predict --uid 1000 --file-inheritable kill,,bpf")
      .starts_with("execcaps: --file-inheritable has an empty item.")
  })
}

// Someone who is told that a service holds less than it does would stop hardening it too soon.
test "taking capabilities out of the bounding set never loses one that wasn't named" (
  first: Mask,
  others: List<Mask>,
  starts_with_all: Bool,
) with scenarios {
  var items: List<Text> = if starts_with_all { ["all"] } else { [] }, kept = names.all_named
  for removed in [first] + others {
    items.push("-0x{removed.hex(1)}")
    kept &= ~removed
  }

  with_tool(() => {
    ran = run_command("predict --uid 0 --bounding={items.join(",")}")
    if starts_with_all or ran.exit_code != 2 {
      expect ran.stdout.starts_with("permitted    0x{kept.hex(16)}\n")
    }
  })
}

test "secure-bits in capsh's octal are rejected, and the message says to write hex" with scenarios {
  with_tool(() => {
    message = rejection("launch {as_root} --secure-bits 057", "user 1000\n")
    expect message.contains("--secure-bits") and message.contains("hex")
  })
}

test "only a number that may be octal gets the advice to write hex" with scenarios {
  number = each("057", "00", "099999999999999999999999", "4294967296", "0x100000000", "-1")
  with_tool(
    () => for place in places_for_secure_bits(number) {
      message = rejection(place.arguments, place.steps)
      expect_blamed(place, number, message)
      expect message.contains("hex") == (number.starts_with("0") and not number.contains("x"))
    }
  )
}
