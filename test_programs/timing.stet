// How a program tells test/stalls.sh about a call's time.

pub fn report(name: Str, start: MonotonicTime, limit: Duration) {
  took = Clock.monotonic() - start
  Console.print("{if took > limit { "stalled" } else { "ok" }}: {name}, {took.ms()} ms")
}
