import system { FakeLog, FakeStdout }

test "the report flags the small site's audience, and not the large ones'" {
  var stdout = FakeStdout.new()
  code = with Console = edit stdout, Log = FakeLog.new() { main() }
  expect code == 0

  report = stdout.out.utf8_lossy()
  expect report.contains("Only on news: about 176,372 (172,311 to 180,480)\n")
  expect report.contains("Only on recipes: about 49 (2 to 178, thin support)\n")
}
