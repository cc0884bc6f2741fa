// How the scripts in test/ check and time their work.

pub fn ensure(holds: Bool, otherwise: Str) {
  if not holds { panic("{otherwise}") }
}

// Does a job and prints how long it took, which has to be under the limit even if it fails.
pub fn time<T, E>(job: Str, limit: Duration, work: fn() -> T fails E) -> T fails E {
  start = Clock.monotonic()
  answer = work() catch failure {
    report(job, Clock.monotonic() - start, limit)
    fail failure
  }

  report(job, Clock.monotonic() - start, limit)
  answer
}

fn report(job: Str, elapsed: Duration, limit: Duration) {
  Console.print("{job}: {elapsed.ms()} ms")
  ensure(elapsed < limit, "{job} took over {limit}")
}

// Returns the best of many tries at a short job, since other scripts are running too.
pub fn least_time(work: fn()) -> Duration {
  var least = 1h
  for _ in 0..200 {
    start = Clock.monotonic()
    work()
    least = min(least, Clock.monotonic() - start)
  }

  least
}
