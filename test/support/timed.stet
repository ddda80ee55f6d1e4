// A check of a large case, for the scripts that need it to be both right and quick.

const time_limit = 10s

pub data WrongAnswer { name: Text }
pub data TooSlow { name: Text }

// Prints how long `is_right` took. It fails if that returns false, or reaches the time limit.
pub fn check<E>(name: Str, is_right: fn() -> Bool fails E) fails WrongAnswer | TooSlow | E {
  started = Clock.monotonic()
  if not is_right() { fail WrongAnswer { name } }

  took = Clock.monotonic() - started
  Console.print("{name}: {took.ms()} ms")
  if took >= time_limit { fail TooSlow { name } }
}
