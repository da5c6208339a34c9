// Fails a script on a wrong answer or a slow one.

pub fn confirm(is_right: Bool, what: Str) {
  if not is_right { panic("wrong: {what}") }
}

pub fn in_time<T, E>(limit: Duration, what: Str, job: fn() -> T fails E) -> T fails E {
  start = Clock.monotonic()
  answer = job()
  taken = Clock.monotonic() - start
  if taken >= limit { panic("slow: {what} took {taken}") }
  answer
}
