import system { FakeLog, FakeStdout }

test "the three good frames are logged, though one can't be forwarded" {
  var stdout = FakeStdout.new()
  with Console = edit stdout, Log = FakeLog.new() { main() }
  expect stdout.out.utf8_lossy().lines() == [
    "1.146ms: 010300000001",
    "20.314ms: 01030200d7",
    "72.942ms: 090300000001",
    "Counts \{ delivered: 3, broken: 1, bad_checksum: 1 }",
    "forward failed on 1: no route to instrument 9",
  ]
}
