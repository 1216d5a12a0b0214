// The `bench` command.
import server/scenarios { run_command }
import ./generator
import ./main { rejection, with_tool }
import ./packed

test "bench reports on both versions" with scenarios {
  with_tool(() => {
    ran = run_command("bench --count 3 --seed 9")
    expect (ran.exit_code, ran.stderr) == (0, "")
    expect ran.stdout.starts_with("execs: 3 from seed 9,")
    expect ran.stdout.contains("\nreference ") and ran.stdout.contains("\npacked ")
  })
}

test "bench generates its execs from the seed that it's given" with scenarios {
  seed: u64 = each(1, 2)
  refused = generator.generate(200, seed).count(exec => packed.predict(exec) is :refused(_))
  with_tool(() => {
    expect run_command("bench --count 200 --seed {seed}").stdout
      .starts_with("execs: 200 from seed {seed}, with {refused} refused\n")
  })
}

test "bench rejects a count just outside its range, and gives that range" with scenarios {
  count = each(0, 4_294_967_296)
  with_tool(() => {
    expect rejection("bench --count {count}").contains("--count: must be from 1 to 4294967295")
  })
}

test "each count that bench rejects gets its true range" (count: Int) with scenarios {
  rejected = if 1 <= count <= 4_294_967_295 { 1 - count } else { count }
  with_tool(() => {
    expect rejection("bench --count {rejected}").contains("--count: must be from 1 to 4294967295")
  })
}
