import ./exec { SetName }
import ./reference { RootRule, Rule }

test "a seed gives the same execs each time" {
  expect generate(20, 1) == generate(20, 1)
  expect generate(20, 1) != generate(20, 2)
}

test "the generated execs reach every rule, and both outcomes" {
  execs = generate(500, 1)
  for rule in Rule.all {
    expect execs.any(exec => SetName.all.any(name => reference.rule(exec, name, 0) == rule))
  }

  for rule in RootRule.all { expect execs.any(exec => reference.root_rule(exec) == rule) }
  expect 0 < measure_all(500, 1).refused < 100
}

test "a run in batches covers the same execs as one list, in enough rounds" {
  count: Count = each(1, 4095, 4096, 4097, 9000)
  results = measure_all(count, 5)
  expect results.refused == generate(count, 5).count(exec => packed.predict(exec) is :refused(_))
  expect results.reference_ns.size == results.packed_ns.size >= min_rounds
}
