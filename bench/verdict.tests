import system { FakeStdout }

test "one check that fails is printed, and fails its script" {
  var stdout = FakeStdout.new()
  results = with Console = edit stdout { [check(true, "first"), check(false, "second")] }
  expect stdout.out.utf8_lossy() == "ok: first\nFAILED: second\n"
  expect exit_code(results) == 1 and exit_code(results[..1]) == 0
}
