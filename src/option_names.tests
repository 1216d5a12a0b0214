import ./values { CapabilityList }

data Shared { dry_run: Bool, quiet: Bool, count: Int, keep: CapabilityList }
data Extra { also_drop: CapabilityList?, user: values.User? }
type Tool = first(Shared) | second(Shared, Extra)

Shared is cli.Cli { quiet as "-q --silent", keep as "--kept SET" }
Extra is cli.Cli
Tool is cli.Cli

test "options are found by their type, in any subcommand, and by the name that's typed" {
  expect holding<Tool, Bool>() == Set.of(["--dry-run", "--silent"])
  expect holding<Tool, CapabilityList>() == Set.of(["--kept", "--also-drop"])
  expect holding<Tool, values.SecureBits>().is_empty()
}
