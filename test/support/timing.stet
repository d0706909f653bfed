// Times a call and judges it, for the scripts that run the package on large problems.

pub data WrongAnswer { shape: Text }
pub data TooSlow { shape: Text }

// Returns what the work gave, and how long it took.
pub fn timed<Answer: Owned, Failure>(work: fn() -> Answer fails Failure) -> (Answer, Duration)
    fails Failure {
  start = Clock.monotonic()
  answer = work()
  (answer, Clock.monotonic() - start)
}

// Prints the time that a shape of problem took, and fails if its answer was wrong or came too late.
pub fn judge(shape: Str, is_right: Bool, elapsed: Duration, limit: Duration) {
  Console.print("{shape}, in {elapsed} of the {limit} allowed")
  if not is_right { fail WrongAnswer { shape } }
  if elapsed > limit { fail TooSlow { shape } }
}
