// What the scripts use in place of `expect`, which only a test can.

pub fn check(is_true: Bool, what: Str) {
  if not is_true {
    Log.line("failed: {what}")
    panic("a check failed")
  }
}
