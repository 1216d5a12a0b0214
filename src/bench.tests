import runtime
import sim
import tasks
import ./exec { Sets }
import ./generator { generate }

test "a run in batches covers the same execs as one list, in enough rounds" {
  count: Count = each(1, 500, 4095, 4096, 4097, 9000)
  results = measure_all(count, 5, reference.predict_all, packed.predict_all)
  expect results.refused == generate(count, 5).count(exec => packed.predict(exec) is :refused(_))
  expect results.reference_ns.size == results.packed_ns.size >= min_rounds
}

// The packed version's answers, but with one bit changed in the victim's.
fn with_slip(execs: [Exec], victim: Exec) -> List<Outcome> {
  execs.map(exec => match packed.predict(exec) {
    :runs(after) if exec == victim => Outcome.runs(Sets { ..after, ambient: after.ambient ^ 1 })
    :refused(missing) if exec == victim => Outcome.refused(missing ^ 1)
    outcome => outcome
  })
}

fn expect_slip_is_caught(count: Count, victim: Exec) {
  sim.allow_panics(1)
  expect tasks.isolated(() => {
    run_with(count, 1, reference.predict_all, execs => with_slip(execs, victim))
  }) fails tasks.StopReport { reason: :panic, .. }

  expect (try runtime.last_stop()).message.contains("versions differ")
}

test "one wrong bit stops the bench, in the first or last exec of any batch" {
  count: Count = batch_size + 3
  expect_slip_is_caught(count, generate(count, 1)[each(0, batch_size - 1, batch_size, count - 1)])
}

test "a wrong bit stops the bench whether the exec runs or is refused" {
  is_refused = each(false, true)
  victim =
    try generate(50, 1).first_where(exec => (packed.predict(exec) is :refused(_)) == is_refused)
  expect_slip_is_caught(50, victim)
}

port Work {
  spend(ns: Int)
}

// A clock that only moves when a version says how long it worked.
shared type WorkClock { elapsed_ns: Int = 1_000_000 }

WorkClock is FineClock {
  fn nanos(self) -> Int { @elapsed_ns }
}

WorkClock is Work {
  fn spend(edit self, ns: Int) { @elapsed_ns += ns }
}

fn predict_taking(ns_each: Int, execs: [Exec]) -> List<Outcome> {
  Work.spend(ns_each * execs.size)
  packed.predict_all(execs)
}

test "the report has each version's true time and rate, at any count"
    with FineClock, Work = WorkClock {} {
  // A call is on a batch of the mean size.
  (count, reference_call, packed_call, rounds) = each(
    (1, "40.0 ns", "10.0 ns", 30),
    (3, "120 ns", "30.0 ns", 30),
    (4096, "164 us", "41.0 us", 30),
    (5000, "100 us", "25.0 us", 31),
  )
  text = run_with(count, 1, execs => predict_taking(40, execs), execs => predict_taking(10, execs))

  rows = text.lines().map(line => line.words().list().join(" "))
  expect rows.has("reference {reference_call} {reference_call} 0.0% {rounds} 25.0 Mexecs/s")
  expect rows.has("packed {packed_call} {packed_call} 0.0% {rounds} 100 Mexecs/s 4.00x faster")
}

port Cache {
  load(batch: [Exec])
}

// A clock on which a call's time depends on what came before it, as it does on a real processor.
shared type ColdClock {
  cold_ns: Int = 0,    // This is added to the first call on each batch,
  second_ns: Int = 0,  // and this to every second call.
  elapsed_ns: Int = 1_000_000,
  loaded: Exec? = none,
  is_second: Bool = false,
}

ColdClock is FineClock {
  fn nanos(self) -> Int { @elapsed_ns }
}

ColdClock is Cache {
  fn load(edit self, batch: [Exec]) {
    @elapsed_ns += 30_000 + (if @loaded == batch[0] { 0 } else { @cold_ns })
    if @is_second { @elapsed_ns += @second_ns }
    @loaded = batch[0]
    @is_second = not @is_second
  }
}

fn predict_from_cache(execs: [Exec]) -> List<Outcome> {
  Cache.load(execs)
  packed.predict_all(execs)
}

// The table puts a comparison in parentheses if it shows no real difference.
fn expect_a_draw(count: Count) {
  text = run_with(count, 1, execs => predict_from_cache(execs), execs => predict_from_cache(execs))
  row = text.lines().first_where(line => line.starts_with("packed ")) else panic("no row")
  expect row.ends_with(")")
}

test "a version isn't reported to be faster than itself"
    with FineClock, Cache = ColdClock { cold_ns: 4000 } {
  expect_a_draw(min_rounds * batch_size)
}

test "neither version gains from its place in a round, however the run is split up" {
  (cold_ns, second_ns) = each((9000, 0), (-9000, 0), (0, 9000), (0, -9000))
  count: Count = each(batch_size, 2 * batch_size + 1, 15 * batch_size, 31 * batch_size)
  with FineClock, Cache = ColdClock { cold_ns, second_ns } { expect_a_draw(count) }
}
