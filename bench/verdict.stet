// How a script reports its checks.

// Prints a check's line, and returns whether it passed.
pub fn check(has_passed: Bool, text: Str) -> Bool {
  Console.print("{if has_passed { "ok" } else { "FAILED" }}: {text}")
  has_passed
}

pub fn skip(text: Str) { Console.print("skipped: {text}") }

pub fn exit_code(results: [Bool]) -> u8 {
  if results.all(has_passed => has_passed) { 0 } else { 1 }
}
