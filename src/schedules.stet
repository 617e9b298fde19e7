// This is public because a check's default is a Schedule, and an alias isn't enough for that.

pub module

// What a next-occurrence function is meant to do.
pub data Schedule {
  // A relative schedule, such as "a month from now", counts from the instant that it's given. Any
  // other, such as "daily at 9", has to give the same answer until that occurrence has come.
  is_relative: Bool = false,
  // From this instant on, the function may say that there are no more occurrences.
  ends: Moment? = none,
}
