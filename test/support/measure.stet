// What the programs in test/, slow/ and bench/ share.
import claimheap { Refusal }

// The largest quota there can be, which no region could fill.
pub const no_quota = 1 << 56

// These programs aren't test code, so they can't use `expect`.
pub fn check(holds: Bool, what: Str) {
  if not holds { panic("it isn't true that {what}") }
}

pub fn time(work: fn() fails Refusal) -> Duration {
  start = Clock.monotonic()
  work()
  Clock.monotonic() - start
}

// Returns the shortest of some rounds, which is the one that the machine disturbed least. Each
// round returns its own time, so that it can leave out its setup.
pub fn best_of(rounds: Int, timed_round: fn() -> Duration fails Refusal) -> Duration {
  var best = timed_round()
  for _ in 1..rounds { best = min(best, timed_round()) }
  best
}
