import ./exec { SetName }
import ./helpers { on_nosuid, with_no_new_privs }
import ./reference { RootRule, Rule }

test "a seed gives the same execs each time" {
  expect generate(20, 1) == generate(20, 1)
  expect generate(20, 1) != generate(20, 2)
}

test "no generated exec has no_new_privs or nosuid, so a seed keeps the execs that it always had" {
  expect generate(500, 1).all(exec => not exec.thread.no_new_privs and not exec.file.is_nosuid)
}

test "the generated execs reach every rule, and both outcomes" {
  execs = generate(500, 1)
  for rule in Rule.all {
    tried = match rule {
      :withheld => execs.map(exec => with_no_new_privs(exec))
      :ignored_on_nosuid | :flag_ignored => execs.map(exec => on_nosuid(exec))
      else => execs
    }

    expect tried.any(exec => SetName.all.any(name => reference.rule(exec, name, 0) == rule))
  }

  for rule in RootRule.all { expect execs.any(exec => reference.root_rule(exec) == rule) }
  expect 0 < execs.count(exec => reference.predict(exec) is :refused(_)) < 100
}
