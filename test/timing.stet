// What the timing scripts share: a stopwatch, their failures and their size argument.

// Why a script failed, and on what.
pub type Fault = wrong(Text) | too_slow(Text)

Fault is Shown {
  fn text(self) -> Text {
    match self {
      :wrong(subject) => "wrong answer: {subject}"
      :too_slow(subject) => "too slow: {subject}"
    }
  }
}

pub data Timed<T: Owned> { answer: T, time: Duration }

pub fn timed<T: Owned>(call: fn() -> T) -> Timed<T> {
  start = Clock.monotonic()
  answer = call()
  Timed { answer, time: Clock.monotonic() - start }
}

// Other work on the machine can hold up a call, so one that seems slow is usually tried again.
const usual_tries = 3

// Returns the call's answer, or fails if every try is too slow. Each try asks for its limit anew,
// since that may itself be measured.
pub fn on_time<T: Owned>(
  title: Str,
  time_allowed: fn() -> Duration,
  call: fn() -> T,
  tries: Int = usual_tries,
) -> T {
  for _ in 0..tries {
    limit = time_allowed()
    run = timed(call)
    Console.print("{title}: {run.time.ms()} ms, with {limit.ms()} ms allowed")
    if run.time <= limit { return take run.answer }
  }

  fail Fault.too_slow(title)
}

// Returns none if there are arguments, and they aren't just one size.
pub fn size_argument(default_size: Size) -> Size? {
  match Env.args() {
    [] => default_size
    [arg] => Size.of(try arg.to_int())
    else => none
  }
}
