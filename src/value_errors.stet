// Says what's wrong with a set or the secure-bits. std/cli never quotes a value, so this finds the
// value among the words that it rejected, and reads it again.
import cli
import system
import ./options { secure_bits_options, set_options }
import ./values { BadValue, CapabilityList, SecureBits }

// What std/cli calls the operand of `drop` and `raise`.
const set_operand = "SET"

// Returns none if the error is about anything else.
pub fn describe(stop: cli.Error, words: [Str]) -> LogLine? {
  (name, value) = try rejected_value(stop, words)
  if secure_bits_options.has(name) {
    _ = values.read_secure_bits(value) catch bad { return message(name, bad, SecureBits.misfit) }
  } else if name == set_operand or set_options.has(name) {
    _ = values.read_capabilities(value) catch bad {
      return message(name, bad, CapabilityList.misfit)
    }
  }

  none
}

// Returns the name of the option or operand that's at fault, and what was typed for it.
fn rejected_value(stop: cli.Error, words: [Str]) -> (Text, Text)? {
  name = stop.name.unquoted()
  match stop.reason {
    :invalid => {
      word = words[try stop.position]
      (name, if name == set_operand { word } else { word.trim_prefix("{name}=") })
    }

    // std/cli takes a list that starts with a minus for an option, unless it's joined to its name.
    :value_starts_with_dash => {
      value = try words.get(try words.find(name) + 1)
      if has_one_minus(value) { (name, value) } else { none }
    }
    :unknown_option if stop.command is "drop" | "raise" and stop.operand_count == 0 => {
      value = words[try stop.position]
      if has_one_minus(value) { (set_operand, value) } else { none }
    }
    else => none
  }
}

// A word with two is more likely an option, after a list that was left out.
fn has_one_minus(word: Str) -> Bool { word.starts_with("-") and not word.starts_with("--") }

fn message(name: Str, bad: BadValue, misfit: Str) -> LogLine {
  place = system.unquoted_line(name)
  rule = system.unquoted_line(misfit)
  match bad {
    :unreadable("") => "{place} has an empty item. It {rule}"
    :unreadable(item) => "{place} has {quoted_line(item)}, which can't be read. It {rule}"
    :leading_minus(item) => "{place} starts with {quoted_line(item)}. A minus can't come first, so write all,-sys_admin for all but one"
    :octal(number) =>
      "{place} has {quoted_line(number)}, which may be octal. Write it in hex, as in 0x2f for 057"
  }
}
