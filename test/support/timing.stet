// Compares how long two jobs take, so that a script needn't know how fast its machine is.

pub data TooSlow { job: Text, took: Duration, allowed: Duration }

// Fails if a job takes more than so many times as long as a baseline does.
pub fn expect_within<E>(times: Int, name: Str, baseline: fn() fails E, job: fn() fails E) {
  // Other work on the machine may slow any one run, but hardly the same side of all three.
  for attempt in 1..=3 {
    usual = time_of(baseline)
    took = time_of(job)
    Console.print("{name}: {took.ms()} ms, against {usual.ms()} ms")
    allowed = usual * times
    if took <= allowed { return }
    if attempt == 3 { fail TooSlow { job: name, took, allowed } }
  }
}

fn time_of<E>(job: fn() fails E) -> Duration {
  started = Clock.monotonic()
  job()
  Clock.monotonic() - started
}
