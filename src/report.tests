import ./exec { File, Thread }
import ./helpers { mixed_execs }
import ./packed
import ./values { CapabilityList }

// A rule's line in a report, and the capabilities that are listed under it.
data Listed { line: Text, mask: Mask }

// Reads one set's section of a report as a person would.
fn read_section(text: Str, name: SetName) -> List<Listed> {
  section = text.split_text("\n\n").first_where(part => part.starts_with("{name.name}\n"))
    else panic("no section")
  var found = List<Listed>(), seen: Mask = 0
  for line in section.lines()[1..] {
    if not line.starts_with(names_indent) {
      found.push(Listed { line: line.trim(), mask: 0 })
      continue
    }

    for item in line.trim().trim_suffix(",").split_text(", ") {
      mask = if item == "all others" {
        all_named & ~seen
      } else {
        CapabilityList.read(item)?.mask else panic("not a capability")
      }

      expect mask != 0 and mask & seen == 0
      seen |= mask
      found[found.size - 1].mask |= mask
    }
  }

  found
}

fn check_report(exec: Exec) {
  :runs(after) = packed.predict(exec) else return
  text = describe_run(exec, after)
  Exec { thread: Thread { sets, .. }, file } = exec
  given = sets.permitted | sets.inheritable | sets.bounding | file.permitted | file.inheritable
  for name in SetName.all {
    var held: Mask = 0, seen: Mask = 0
    for Listed { line, mask } in read_section(text, name) {
      seen |= mask
      if line.starts_with("+ ") { held |= mask }
      for bit in 0..64 {
        if has(mask, bit) { expect line[2..] == reference.rule(exec, name, bit).reason }
      }
    }

    expect held == after.get(name)
    expect seen == all_named | given
  }

  expect text.lines().all(line => line.size <= line_width)
}

test "each bit is listed once, under its rule, and those marked as held make up the set" (
  exec: Exec,
) {
  check_report(exec)
}

test "each bit of dense and mixed sets is listed once, under its rule" {
  for exec in mixed_execs(50, 6) { check_report(exec) }
}

test "a bit with no name is explained if any one input has it" {
  high = only(50)
  (sets, file) = each(
    (Sets { permitted: high }, File {}),
    (Sets { inheritable: high }, File {}),
    (Sets { bounding: high }, File {}),
    (Sets {}, File { has_capabilities: true, permitted: high }),
    (Sets {}, File { has_capabilities: true, inheritable: high }),
  )
  check_report(Exec { thread: Thread { sets, real_user: 7, effective_user: 7 }, file })
}
