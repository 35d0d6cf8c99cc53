import system { FakeLog, FakeStdout }

test "a small run of the load gets the answers that it did before any tuning" {
  set_time_limit(120s)
  var stdout = FakeStdout.new()
  with Console = edit stdout, Log = FakeLog.new() { run(Load { old_objects: 20_000, rounds: 100 }) }
  expect stdout.out.utf8_lossy() == """
    20967 objects; Type1 3496207, Type37 18510, Type20 15814
    young: 37876 reclaimed, 3937675 words scanned
    full: 1158 reclaimed, 223670 words scanned
    checksum: 4086873

    """
}
