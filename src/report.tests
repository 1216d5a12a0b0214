import ./names { CapabilityList }
import ./packed

// Reads one set's section of a report as a person would. Returns the capabilities that it lists
// under a plus, and all that it lists.
fn read_section(text: Str, name: SetName) -> (Mask, Mask) {
  section = text.split_text("\n\n").first_where(part => part.starts_with("{name.name}\n"))
    else panic("no section")
  var held: Mask = 0, seen: Mask = 0, is_plus = false
  for line in section.lines()[1..] {
    if not line.starts_with(names_indent) {
      is_plus = line.starts_with("  + ")
      continue
    }

    for item in line.trim().trim_suffix(",").split_text(", ") {
      mask = if item == "all others" {
        all_named & ~seen
      } else {
        CapabilityList.read(item)?.mask else panic("not a capability")
      }

      expect mask != 0 and mask & seen == 0
      seen |= mask
      if is_plus { held |= mask }
    }
  }

  (held, seen)
}

test "each bit has one rule, and those marked as held make up the set" (exec: Exec) {
  :runs(after) = packed.predict(exec) else return
  text = describe_run(exec, after)
  for name in SetName.all {
    (held, seen) = read_section(text, name)
    expect held == after.get(name)
    expect (all_named | exec.thread.sets.get(name)) & ~seen == 0
  }

  expect text.lines().all(line => line.size <= line_width)
}
