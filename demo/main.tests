import system { FakeLog, FakeStdout }

test "the demo finds what the taster goes by, and both slips" {
  var stdout = FakeStdout.new()
  code = with Console = edit stdout, Log = FakeLog.new() { main() }
  expect code == 0

  output = stdout.out.utf8_lossy()
  expect output.contains("Chose weights, which satisfies 30 of 32 in all.\n\nroast: ")
  expect output.contains("contradictory: Kona is more like Malabar than Sidamo\n  but Kona")
  expect output.contains("unexplained: Toraja is more like Kona than Santos")
  expect output.ends_with("A new dark roast is most like Malabar.\n")
}
