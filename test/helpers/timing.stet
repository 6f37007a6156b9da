// Checks and times a script's jobs.

pub data WrongAnswer { job: Text }

// Prints how long the job took, or fails if its answer is wrong.
pub fn timed<E>(job: Str, is_right: fn() -> Bool fails E) {
  start = Clock.monotonic()
  if not is_right() { fail WrongAnswer { job } }
  Console.print("{job}: {(Clock.monotonic() - start).ms()} ms")
}
