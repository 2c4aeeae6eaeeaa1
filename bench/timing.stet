// How the benchmarks time a call, and print that.

// Prints how long each of the `count` calls in `work` took.
pub fn timed<T: Owned, E>(name: Str, count: Int, work: fn() -> T fails E) -> T fails E {
  start = Clock.monotonic()
  answer = work()
  ms = (Clock.monotonic() - start).float_seconds() * 1000.0 / F64(count)
  Console.print("{name.pad_end(28)}{ms.to_fixed(3).pad_start(10)} ms")
  answer
}
