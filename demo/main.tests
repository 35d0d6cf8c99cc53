import system { FakeLog, FakeStdout }

test "the extension's cache survives, and tops the ranking" {
  var stdout = FakeStdout.new()
  code = with Console = edit stdout, Log = FakeLog.new() { main() }
  expect code == 0
  expect stdout.out.utf8_lossy() == """
    Young collections reclaimed 3600 objects.
    A full one reclaimed 5760 more.
    The cache still has its 640 pairs.
    Exposing Cache cost 585 words in 9 rescans.
    Exposing History cost 45 words in 9 rescans.

    """
}
