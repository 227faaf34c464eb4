// Times the scripts' jobs. A limit is always set by another job, so that a script needn't know how
// fast its machine is.
import overlaps { Candidate, Settlement, Table }

pub data TooSlow { job: Text, took: Duration, allowed: Duration }

// Fails if a job takes more than so many times as long as a baseline does.
pub fn expect_within<E>(times: Int, name: Str, baseline: fn() fails E, job: fn() fails E) {
  // Other work on the machine may slow any one run, but hardly the same side of all three.
  for attempt in 1..=3 {
    (_, usual) = timed(baseline)
    (_, took) = timed(job)
    Console.print("{name}: {took.ms()} ms, against {usual.ms()} ms")
    allowed = usual * times
    if took <= allowed { return }
    if attempt == 3 { fail TooSlow { job: name, took, allowed } }
  }
}

// Settles some candidates, and prints how long that took.
pub fn settle_timed<K: Key + Copy + Owned>(
  name: Str,
  rules: Table<K>,
  candidates: [Candidate<K>],
) -> Settlement<K> {
  (settled, took) = timed(() => rules.settle(candidates))
  Console.print("{name}: {candidates.size} candidates in {took.ms()} ms")
  settled
}

fn timed<T, E>(job: fn() -> T fails E) -> (T, Duration) {
  started = Clock.monotonic()
  answer = job()
  (answer, Clock.monotonic() - started)
}
