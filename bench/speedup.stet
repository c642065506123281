// Times the package beside testing one offset at a time, so that a speed test doesn't depend on the
// machine's own speed.

import extra/timing { Bench }

// Returns a script's exit code, which is 0 if each of the `fast` cases is at least `least_speedup`
// times as fast as the one `baseline` case.
pub fn check<E>(least_speedup: F64, fast: fn(edit Bench) fails E, baseline: fn(edit Bench)) -> u8
    fails E {
  report = timing.run(timing.Options { rounds: 30 }, (edit bench) => {
    fast(edit bench)
    baseline(edit bench)
  })

  // The cases take turns, and a busy machine only adds time, so their best rounds are compared.
  last = report.cases.size - 1
  for case in report.cases[..last] {
    speedup = report.cases[last].best() / case.best()
    Log.line("{case.name}: {speedup.to_fixed(1)} times as fast as testing one offset at a time")
    if speedup >= least_speedup { continue }
    Log.line("that should be at least {least_speedup} times as fast")
    return 1
  }

  0
}
