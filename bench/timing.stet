// How the benchmarks print their times.

pub fn ms_since(start: MonotonicTime) -> Text { "{(Clock.monotonic() - start).ms()} ms" }
