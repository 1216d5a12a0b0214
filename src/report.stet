// The text that `predict` prints.
import unicode/wrapping
import ./capabilities { Mask, has, only }
import ./exec { Exec, Outcome, SetName, Sets }
import ./linux
import ./names { all_named }
import ./reference { Rule }
import ./set_text

const line_width = 100
const names_indent = "      "

// The capabilities that one rule decides, in one set.
data Group { rule: Rule, mask: Mask }

pub fn describe_masks(sets: Sets) -> Text {
  SetName.all.map(name => "{name.name.pad_end(12)} 0x{sets.get(name).hex(16)}\n").join("")
}

// Prints the five sets, and then the rule behind each of their bits.
pub fn describe_run(exec: Exec, after: Sets) -> Text {
  var text = describe_masks(after)
  text.add(describe_warnings(exec, :runs(after)))
  text.add("\nuser ids: {reference.root_rule(exec).reason}\n")
  for name in SetName.all {
    text.add("\n{name.name}\n{describe_groups(groups(exec, name))}")
  }

  text
}

fn describe_warnings(exec: Exec, outcome: Outcome) -> Text {
  warnings(exec, outcome).map(warning => "\n{wrapped("warning: {warning}", "")}").join("")
}

// The results that could mislead someone who relies on them.
pub fn warnings(exec: Exec, outcome: Outcome) -> List<Text> {
  var found = List<Text>()
  unbounded = if outcome is :runs(after) { after.permitted & ~after.bounding } else { 0 }
  if unbounded != 0 {
    found.push(
      "the bounding set doesn't limit the thread's inheritable set, so these are permitted in "
        + "spite of it: {set_text.spelled_out(unbounded)}"
    )
  }

  if linux.difference_from(exec, outcome) is some(difference) {
    found.push(describe_difference(exec, difference))
  }

  found
}

fn describe_difference(exec: Exec, difference: linux.Difference) -> Text {
  match difference {
    :may_keep_ambient => {
      condition = if exec.file.is_nosuid {
        "on a nosuid mount"
      } else {
        "if the setuid or setgid bit changes no id"
      }

      "{condition}, Linux keeps the ambient set, and these stay permitted and effective: "
        + set_text.spelled_out(exec.thread.sets.ambient)
    }
    :ignores_unnamed_bits =>
      "Linux ignores a file's capabilities that it doesn't know, so the exec runs on a kernel "
        + "that knows none of these. To predict that, take them out of --file-permitted."
  }
}

// A bit with no name is only worth explaining if some input has it. Otherwise it's in no set.
fn worth_explaining(exec: Exec) -> Mask {
  var mask = all_named | exec.file.permitted | exec.file.inheritable
  for name in SetName.all { mask |= exec.thread.sets.get(name) }
  mask
}

// Returns a group for each rule that applies, with the smallest first.
fn groups(exec: Exec, name: SetName) -> List<Group> {
  explained = worth_explaining(exec)
  var all_groups = Rule.all.map(rule => Group { rule, mask: 0 })
  for capability in 0..64 {
    if has(explained, capability) {
      all_groups[Int(reference.rule(exec, name, capability))].mask |= only(capability)
    }
  }

  all_groups
    .filter(group => group.mask != 0)
    .sorted_by(group => (group.mask & all_named).count_ones())
}

// The last group is the largest, so its named capabilities aren't spelled out.
fn describe_groups(groups: [Group]) -> Text {
  var text = ""
  for at, group in groups {
    members = if at < groups.size - 1 {
      names.list(group.mask)
    } else {
      rest: List<Text> = [if group.mask & all_named == all_named { "all" } else { "all others" }]
      rest + names.list(group.mask & ~all_named)
    }

    text.add("  {if group.rule.is_held { "+" } else { "-" }} {group.rule.reason}\n")
    text.add(wrapped(members.join(", "), names_indent))
  }

  text
}

fn wrapped(text: Str, indent: Str) -> Text {
  rows = wrapping.at_spaces(text, F64(line_width - indent.size), word => F64(word.size))
  rows.map(row => "{indent}{row}\n").join("")
}

pub fn describe_refusal(exec: Exec, missing: Mask) -> Text {
  refusal = """
    exec fails with EPERM, and the thread keeps the sets that it had.
    The file's effective flag is set, so it needs all of its permitted set. These are outside the
    bounding set, and aren't inheritable in both the thread and the file:
    {wrapped(set_text.spelled_out(missing), "  ")}
    """

  refusal + describe_warnings(exec, :refused(missing))
}
