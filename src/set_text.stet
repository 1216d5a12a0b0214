// Prints a set of capabilities.
import ./capabilities { Mask }
import ./names { all_named }

// Lists every name, for a sentence.
pub fn spelled_out(mask: Mask) -> Text { names.list(mask).join(", ") }

const max_spelled_out = 20

// Writes a set as an option takes it. One with most of the names is written as in
// all,-sys_admin,cap_41.
pub fn short_list(mask: Mask) -> Text {
  if mask == 0 { return "none" }
  if (mask & all_named).count_ones() <= max_spelled_out { return names.list(mask).join(",") }
  var text = "all"
  for name in names.list(all_named & ~mask) { text.add(",-{name}") }
  for name in names.list(mask & ~all_named) { text.add(",{name}") }
  text
}
