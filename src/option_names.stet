// Finds options by the type of their value, so that no other file has to list them by hand.
import cli
import format { Layout, Member, Written }

// Returns the options of Words, and of its subcommands, that hold a Value or an optional one.
pub fn holding<Words: cli.Cli, Value: cli.Cli>() -> Set<Text> {
  layout = format.layout<Words, cli.Format>
  value = format.layout<Value, cli.Format>
  wanted = type_name(value, value.root) else panic("Value has to be Bool or a declared type")
  var found = Set<Text>()
  for declared in layout.types {
    :record(options) = declared.laid else continue
    for option in options.members {
      if type_name(layout, option.value) == wanted { found.add(long_name(option)) }
    }
  }

  found
}

fn type_name(layout: Layout, value: Written) -> Text? {
  match value {
    :optional(inner) => type_name(layout, inner)
    :named(at) => layout.types[at].full_name
    :bool => "Bool"
    else => none
  }
}

// An option is named by its `as`, such as "--setuid OWNER", or else after its field.
fn long_name(option: Member) -> Text {
  option.name.words().first_where(word => word.starts_with("--"))
    else "--{option.field.replace("_", "-")}"
}
