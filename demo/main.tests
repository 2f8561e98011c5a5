import system { FakeLog, FakeStdout }

test "the demo shows an exact count, an estimate, a full counter and a refusal" {
  var stdout = FakeStdout.new()
  code = with Console = edit stdout, Log = FakeLog.new() { main() }
  expect code == 0

  printed = stdout.out.utf8_lossy()
  expect printed.contains("East sends 102 bytes, and west sends 102.\n")
  expect printed.contains("Merged in the west:\n  12 is counted as 12\n")
  expect printed.contains("  12 is counted as 12\n  900 is counted as 896 ± 187\n")
  expect printed.contains("  27000000000 is counted as 16106127360 (full)\n")
  expect printed.contains("refused: that range and accuracy need 17 bits")
}
