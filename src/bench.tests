import ./exec { SetName }
import ./reference { RootRule, Rule }

test "a seed gives the same execs each time" {
  expect generate(20, 1) == generate(20, 1)
  expect generate(20, 1) != generate(20, 2)
}

test "the generated execs reach every rule, and both outcomes" {
  execs = generate(500, 1)
  for rule in Rule.all {
    expect execs.any(exec => SetName.all.any(name => reference.rule(exec, name, 0) == rule))
  }

  for rule in RootRule.all { expect execs.any(exec => reference.root_rule(exec) == rule) }
  expect 0 < compare_and_count_refused(execs) < 100
}
