// The compiler takes a failure to be rare. It moves the handler out of the way, and spends no
// registers on it. So a call's common case is written first, with a `catch` for everything else.

pub data Missed {}

pub inline fn needs(condition: Bool) fails Missed {
  if not condition { fail Missed {} }
}
